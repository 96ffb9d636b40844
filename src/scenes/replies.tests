// What the scenes expect the relay to say. "<closed>" marks the end of a connection.

pub const office_chain = "chain docx word odt press pdf\n"
pub const lossless_chain = "chain docx word odt print pdf\n"

pub fn through(name: Str) -> Text { "chain docx {name} odt\n" }

pub const hello_back = "data 5\nhellodone 5 lost=\n<closed>"

pub fn hello_without(lost: Str) -> Text { "data 5\nhellodone 5 lost={lost}\n<closed>" }

pub const no_chain =
  "error no-chain no converters reach that format with every essential feature\n<closed>"

pub const wrong_size =
  "error wrong-size your end line doesn't match the bytes that you sent\n<closed>"

pub const bad_line = "error bad-line that line doesn't follow the protocol\n<closed>"
pub const full = "error full the relay has no room, so try later\n<closed>"
pub const busy = "error busy the converters are in use, so try later\n<closed>"
pub const silent = "error silent nothing arrived from you for too long\n<closed>"
pub const too_slow = "error too-slow the job ran out of time\n<closed>"
pub const stopping = "error stopping the relay is shutting down\n<closed>"
pub const retired = "retired\n<closed>"

pub fn dropped(name: Str) -> Text { "error dropped {name} left before it had finished\n<closed>" }

pub fn retry_dropped(name: Str) -> Text { "retry dropped {name} left before it had finished\n" }
