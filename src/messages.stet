// What the relay and its peers say to each other. wire.stet turns these into bytes and back.
import ./chain { Chain }
import ./pipe { Chunk, Piece }
import ./route { Step }
import ./terms { Feature }
import ./transfer { Fault }

// Names one caller's document. No two get the same id.
pub type JobId = distinct Int

// Names an attempt, which is one run of a job through a chain. The protocol calls this the job's
// number. A caller's frames have none, and count as having its job's first.
pub type AttemptNumber = distinct Int

pub fn first_number(job: JobId) -> AttemptNumber { AttemptNumber(Int(job)) }

// From a peer, about one attempt. The bytes of a `:data` frame follow its line.
pub type Frame = data(size: Size) | end(size: Size) | give_up(reason: Text) | lost(List<Feature>)

// To a peer, while its connection goes on.
pub type Message =
  | chosen(Frozen<Chain>)  // to a caller
  | output(Chunk)          // to a caller
  | retry(Letdown)         // to a caller
  | convert(AttemptNumber, Step)
  | input(AttemptNumber, Piece)
  | cancel(AttemptNumber)

// The last thing that a peer is told. Only `:done` means that a document is finished.
pub type Farewell = done(size: Int, lost: Frozen<List<Feature>>) | retired | error(Problem)

pub type Problem =
  | denied
  | bad_line
  | full
  | silent
  | stopping
  | no_chain
  | busy
  | too_slow
  | bad_end(Fault)
  | letdown(Letdown)

// The problems after which a job may be tried again.
pub type Letdown = dropped(converter: Text) | failed(converter: Text, reason: Text)
