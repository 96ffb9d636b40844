import ./samples { chunk, converter }
import ./terms { Request }

fn two_step_transfer(original: Original = Original()) -> Transfer {
  converters = [converter("word", "docx", "odt"), converter("print", "odt", "pdf")]
  request = Request { from: "docx", to: "pdf", essential: [], optional: [] }
  Transfer(Frozen.of(chain.choose(converters, request) else panic("there's a chain")), original)
}

test "each party reads what the one before it wrote, and then the end" {
  var transfer = two_step_transfer()
  for (writer, reader, text) in [(0, 1, "a docx"), (1, 2, "an odt file"), (2, 0, "a pdf")] {
    transfer.write(writer, chunk(text))
    transfer.close(writer, text.size)
    expect transfer.next_piece(reader) == :chunk(chunk(text))
    expect transfer.next_piece(reader) == :end(text.size)
    expect transfer.next_piece(reader) is none
  }
}

test "a writer has to wait until its last chunk has been read" {
  var transfer = two_step_transfer()
  transfer.write(caller, chunk("a"))
  expect not transfer.has_room(caller)
  _ = transfer.next_piece(1)
  expect transfer.has_room(caller)
}

test "an end with the wrong size isn't passed on" {
  var transfer = two_step_transfer()
  transfer.write(caller, chunk("abc"))
  _ = transfer.next_piece(1)
  expect transfer.close(caller, each(2, 4)) fails :wrong_size
  expect transfer.next_piece(1) is none
}

test "a converter can't finish before it has been given all of its input" {
  var transfer = two_step_transfer()
  transfer.close(caller, 0)
  expect transfer.close(each(1, 2), 0) fails :early_end
}

test "a transfer that starts from a copy hands that over before anything else" {
  var original = Original()
  blocks = ["a", "b"].map(letter => chunk(letter.repeat(40_000)))
  for block in blocks { original.add(block) }
  original.is_whole = each(true, false)

  var transfer = two_step_transfer(original)
  for block in blocks {
    expect not transfer.has_room(caller)
    expect transfer.next_piece(1) == :chunk(block)
  }

  if not original.is_whole {
    expect transfer.next_piece(1) is none and transfer.has_room(caller)
    transfer.close(caller, 80_000)
  }

  expect transfer.next_piece(1) == :end(80_000)
}
