// SMTP and POP3 both end a message with a line that's just a dot, and add a dot to any line of the
// message that begins with one.

// How much of the current line has arrived.
type Position =
  | line_start     // nothing, at the message's start or after CR LF
  | dot            // then a dot, which isn't in the body
  | dot_cr         // then a CR, which isn't either
  | after_bare_lf  // nothing, after a bare LF
  | kept_dot       // then a dot, which is in the body
  | text           // anything else
  | text_cr        // then a CR that isn't in the body yet
  | finished

// Reads a message as it arrives, in pieces of any size.
//
// Many scripts end their lines with a bare LF, which becomes CR LF here. But only CR LF, dot, CR LF
// ends the message, or text that a client passes on could end it early and be run as commands.
//
// After a bare LF, some clients double a leading dot and others don't. So there the dot is kept,
// and a second one is dropped.
pub type Decoder {
  max_size: Size,
  body: List<u8> = [],
  pub readonly size: Size = 0,  // of the message so far, with any of it that's over `max_size`
  position: Position = :line_start,
  // The line ending of the DATA command, and then all the bytes that have been used.
  pub readonly wire: ProofOnly<List<u8>> = proof_only(['\r', '\n']),
}
  claim (@position is :finished) == @wire.ends_with("\r\n.\r\n")
  claim (@position is :dot_cr) == @wire.ends_with("\r\n.\r")
  claim (@position is :dot) == @wire.ends_with("\r\n.")
  claim (@position is :line_start | :finished) == @wire.ends_with("\r\n")
  claim (@position is :dot_cr | :text_cr) == @wire.ends_with("\r")
  claim has_no_earlier_end(@wire)

pub spec fn has_no_earlier_end(wire: [u8]) -> Bool {
  every size in 0..wire.size { not wire[..size].ends_with("\r\n.\r\n") }
}

// Whether these bytes, after the DATA command's line ending, are all of a message and no more.
pub spec fn is_one_message(bytes: [u8]) -> Bool {
  wire = ['\r', '\n'] + bytes
  wire.ends_with("\r\n.\r\n") and has_no_earlier_end(wire)
}

// The message is put after `start`, which doesn't count toward `max_size`.
pub fn Decoder.new(max_size: Size, start: [u8] = []) -> Decoder {
  Decoder { max_size, body: start }
}

// Returns how much of the message is in memory.
pub fn Decoder.kept_size(self) -> Size { min(@size, @max_size) }

pub fn Decoder.free_spare_memory(edit self) { @body.shrink_to_fit() }

// Makes room for the largest message in one step. Growing to that size would take more.
pub fn Decoder.reserve_max_size(edit self) { @body.reserve_exact(@max_size - @kept_size()) }

pub fn Decoder.is_finished(self) -> Bool { @position is :finished }

// Returns the message, or none if it was over the size limit.
pub fn Decoder.take_body(edit self) -> List<u8>? {
  if @size > @max_size { none } else { replace(edit @body, []) }
}

// Returns how many bytes it used, which is all of them unless the message ended first.
pub fn Decoder.feed(edit self, input: [u8]) -> Size {
  claim @wire == old @wire + input[..result]
  claim result == input.size or @is_finished()

  // The message ends at its first CR LF, dot, CR LF, and nowhere else.
  claim @is_finished() == @wire.ends_with("\r\n.\r\n")
  claim every at in 0..result { not (old @wire + input[..at]).ends_with("\r\n.\r\n") }

  for at, byte in input {
    if @is_finished() { return at }
    @position = @step(byte)
    @wire = proof_only(@wire + [byte])
  }

  input.size
}

// Keeps what this byte adds to the body, and returns the position after it.
fn Decoder.step(edit self, byte: u8) -> Position {
  match (@position, byte) {
    (:line_start, '.') => :dot
    (:dot, '\r') => :dot_cr
    (:dot_cr, '\n') => :finished
    (:dot, '\n') => {
      @keep('.')
      @end_line()
    }
    (:after_bare_lf, '.') => {
      @keep('.')
      :kept_dot
    }
    (:kept_dot, '.') => :text
    (_, '\n') => @end_line()
    else => {
      if @position is :dot_cr | :text_cr { @keep('\r') }
      if byte == '\r' { return :text_cr }
      @keep(byte)
      :text
    }
  }
}

fn Decoder.end_line(edit self) -> Position {
  @keep('\r')
  @keep('\n')
  if @position is :text_cr { :line_start } else { :after_bare_lf }
}

fn Decoder.keep(edit self, byte: u8) {
  if @size < @max_size { @body.push(byte) }
  @size += 1
}

// Whether every line that begins with a dot has a second one, so that none can end a message. A
// line here begins after any LF, since some clients look for no more than that.
pub spec fn has_no_end(wire: [u8]) -> Bool {
  every at in 0..wire.size {
    if wire[at] == '.' and is_at_line_start(wire[..at]) { wire.get(at + 1) == '.' }
  }
}

pub spec fn is_at_line_start(text: [u8]) -> Bool { text.size == 0 or text[text.size - 1] == '\n' }

// This text with a second dot on each line that begins with one. It may begin partway along a line.
pub spec fn with_dots_doubled(text: [u8], begins_a_line: Bool) -> [u8] {
  last = text.last() else return []
  earlier = text[..text.size - 1]
  is_first = if earlier.size == 0 { begins_a_line } else { is_at_line_start(earlier) }
  with_dots_doubled(earlier, begins_a_line)
    + if is_first and last == '.' { ['.', '.'] } else { [last] }
}

// Writes a stored message, which it's given in pieces of any size. Every line of a stored message
// ends in CR LF.
pub type Encoder {
  body_lines_left: u64?,  // This is none for the whole message.
  is_in_body: Bool = false,
  line_size: Size = 0,
  pub readonly wire: ProofOnly<List<u8>> = proof_only([]),  // all that it has written
}
  claim has_no_end(@wire)
  claim (@line_size == 0) == is_at_line_start(@wire)

// With `body_lines`, it writes just the headers, the blank line and that many more lines.
pub fn Encoder.new(body_lines: u64? = none) -> Encoder { Encoder { body_lines_left: body_lines } }

pub fn Encoder.is_finished(self) -> Bool { @is_in_body and @body_lines_left == 0 }

pub fn Encoder.feed(edit self, input: [u8]) -> List<u8> {
  claim @wire == old @wire + result
  claim (@body_lines_left is none) == (old @body_lines_left is none)
  claim if @body_lines_left is none {
    result == with_dots_doubled(input, is_at_line_start(old @wire))
  }

  var wire = List<u8>()
  for byte in input {
    if @is_finished() { break }
    is_doubled = @line_size == 0 and byte == '.'
    if is_doubled { wire.push('.') }
    wire.push(byte)
    @line_size += 1
    if byte == '\n' {
      if @is_in_body { @body_lines_left = @body_lines_left.map(left => left - 1) }
      if @line_size == "\r\n".size { @is_in_body = true }
      @line_size = 0
    }

    @wire = proof_only(if is_doubled { @wire + ['.', '.'] } else { @wire + [byte] })
  }

  wire
}
