// Checks the syntax of a listing's lines with vector instructions, and marks the few places that
// need a closer look. listing.stet has the plain version of these rules.
//
// The text is handled in blocks of 64 bytes. A set of positions in a block is a u64, with a bit
// for each byte, so that a rule such as "a digit follows each &" is a shift and a mask. The text
// is also cut into 8 stretches, which go side by side in the lanes of a vector.
import masks
import cpu/simd512
import ./padded { Padded, block_size, margin }

const lane_count = 8

type Lane = Int where 0 <= it < lane_count

// A set of positions in the block that each lane has reached.
type Row = [u64; lane_count]

const empty_row = [u64(0); lane_count]

// What was found in the blocks of one step.
data Findings {
  // The start of each path, and the end of each property's name that may be a `phandle`.
  landmarks: Row = empty_row,
  handles_and_fixups: Row = empty_row,  // the first digit of each
  // The end of each number that has so many digits that it may not fit in 32 bits.
  long_numbers: Row = empty_row,
}

// What was found in a text. At step n, each lane is at the nth block of its stretch.
pub type Marks { steps: List<Findings> }

pub fn Marks.new() -> Marks { Marks { steps: [] } }

// `check` only marks the fixups. A handle is marked by whoever follows up its landmark.
pub fn Marks.add_handle(edit self, at: Size) {
  block = (at - margin) / block_size
  @steps[block % @steps.size].handles_and_fixups[block / @steps.size] |= u64(1) << (at % block_size)
}

// These three replace what's in `positions` with the marks of one kind, in order.
pub simd fn Marks.landmarks(self, edit positions: List<Int>) {
  @list(edit positions, (findings, lane) => findings.landmarks[lane])
}

pub simd fn Marks.handles_and_fixups(self, edit positions: List<Int>) {
  @list(edit positions, (findings, lane) => findings.handles_and_fixups[lane])
}

pub simd fn Marks.long_numbers(self, edit positions: List<Int>) {
  @list(edit positions, (findings, lane) => findings.long_numbers[lane])
}

inline fn Marks.list(self, edit positions: List<Int>, set_in: fn(Findings, Lane) -> u64) {
  simd512.enable()
  var counts = empty_row
  for findings in @steps {
    for lane in 0..lane_count { counts[lane] += u64(set_in(findings, lane).count_ones()) }
  }

  total = Int(counts.sum())
  positions.grow_to(total + 2, 0)
  var done = 0
  for lane in 0..lane_count {
    if counts[lane] == 0 { continue }
    start = margin + lane * @steps.size * block_size
    list_lane(edit positions[done..], @steps, start, findings => set_in(findings, lane))
    done += Int(counts[lane])
  }

  positions.truncate(total)
}

// `positions` needs room for two more than there are.
inline fn list_lane(
  edit positions: [Int],
  steps: [Findings],
  start: Size,
  set_in: fn(Findings) -> u64,
) {
  var count = 0
  for step, findings in steps {
    block_start = start + step * block_size

    // Most blocks have up to two marks, and it's cheaper to store two than to ask how many.
    set = set_in(findings)
    var rest = masks.clear_first_set_bit(set)
    positions[count + 1] = block_start + masks.first_set_bit(rest)
    positions[count] = block_start + masks.first_set_bit(set)

    rest = masks.clear_first_set_bit(rest)
    var at = count + 2
    while rest != 0 {
      positions[at] = block_start + masks.first_set_bit(rest)
      rest = masks.clear_first_set_bit(rest)
      at += 1
    }

    count += set.count_ones()
  }
}

// Every byte is in one of 16 classes. Those from 8 up can be in a name, and those from 12 up are
// hex digits.
const illegal = 0
const newline = 1
const blank = 2
const slash = 3
const quote = 4
const backslash = 5
const equals = 6
const ampersand = 7
const other_in_name = 8
const letter_x = 9
const letter_p = 10
const letter_h = 11
const zero = 12
const one_to_three = 13
const four_to_nine = 14
const hex_letter = 15

fn class_of(byte: u8) -> u8 {
  match byte {
    '\n' => newline
    ' ' | '\t' | '\r' => blank
    '/' => slash
    '"' => quote
    '\\' => backslash
    '=' => equals
    '&' => ampersand
    'x' => letter_x
    'p' => letter_p
    'h' => letter_h
    '0' => zero
    '1'..='3' => one_to_three
    '4'..='9' => four_to_nine
    'a'..='f' | 'A'..='F' => hex_letter
    else => if byte.is_letter() or ",._+-@#?".has(byte) { other_in_name } else { illegal }
  }
}

// A table of up to 64 bytes can be read by a vector shuffle, so ASCII takes two.
const low_classes = classes_from(0)
const high_classes = classes_from(64)

fn classes_from(first: u8) -> [u8; 64] {
  var classes = [u8(0); 64]
  for k in 0..64 { classes[k] = class_of(first + u8(k)) }
  classes
}

// For each of a class's 4 bits, the bytes that have it set. The last plane has the CRs, which are
// among the blanks, since no class is left for them.
type Planes = [Row; 5]

// So many steps are classified at a time, which keeps their planes in the fastest cache.
const batch_size = 32

// Returns whether every line is well formed, as far as can be told without following up the marks.
pub fn check(text: Padded, edit marks: Marks) -> Bool {
  steps = (text.end + 1 - margin).ceil_div(lane_count * block_size)
  marks.steps.truncate(steps)
  marks.steps.grow_to(steps, Findings {})

  // Nothing carries over a newline. So a lane whose stretch begins in mid-line can start a few
  // blocks early, knowing nothing, and be right by the time that it gets there.
  var run_up = 1
  for lane in 1..lane_count {
    start = margin + lane * steps * block_size
    line_end = text.bytes[..start].find_last('\n') else panic("the margin has newlines")
    run_up = max(run_up, (start - line_end).ceil_div(block_size))
  }

  var planes = [[empty_row; 5]; batch_size + 1], carries = Carries {}, is_ascii = true
  var first = -run_up
  while first < steps {
    end = min(first + min(batch_size, steps), if first < 0 { 0 } else { steps })
    is_ascii = is_ascii & classify(text.bytes, steps, first, edit planes[..end - first + 1])

    // What's found in the run-up is written over, and its mistakes don't count.
    edit findings = marks.steps[max(first, 0)..][..end - first]
    is_valid = apply_rules(planes[..end - first + 1], edit carries, edit findings)
    if first >= 0 and not is_valid { return false }
    first = end
  }

  is_ascii or text.text().utf8() is not none
}

// Fills in the planes for the steps from `first` on, and returns whether those bytes are all ASCII.
simd fn classify(bytes: [u8], steps: Size, first: Int, edit planes: [Planes]) -> Bool {
  simd512.enable()
  var all_bytes = [u8(0); 64]
  for lane in 0..lane_count {
    var start = margin + (lane * steps + first) * block_size
    for edit step in planes {
      // Before the text, there are only empty lines.
      block = bytes[max(start, 0)..][..block_size]
      start += block_size

      var classes = [u8(0); 64]
      for k in 0..64 {
        all_bytes[k] |= block[k]
        byte = min(block[k], 127)  // What isn't ASCII is as illegal as DEL.
        classes[k] = if byte >= 64 { high_classes[byte & 63] } else { low_classes[byte & 63] }
      }

      step[0][lane] = masks.bitmask_x64(k => classes[k] & 1 != 0)
      step[1][lane] = masks.bitmask_x64(k => classes[k] & 2 != 0)
      step[2][lane] = masks.bitmask_x64(k => classes[k] & 4 != 0)
      step[3][lane] = masks.bitmask_x64(k => classes[k] & 8 != 0)
      step[4][lane] = masks.bitmask_x64(k => block[k] == '\r')
    }
  }

  masks.bitmask_x64(k => all_bytes[k] >= 128) == 0
}

inline fn in_class(planes: Planes, lane: Lane, class: Int) -> u64 {
  (if class & 1 != 0 { planes[0][lane] } else { ~planes[0][lane] })
    & (if class & 2 != 0 { planes[1][lane] } else { ~planes[1][lane] })
    & (if class & 4 != 0 { planes[2][lane] } else { ~planes[2][lane] })
    & (if class & 8 != 0 { planes[3][lane] } else { ~planes[3][lane] })
}

// What each lane remembers of its last block. A field that's named for a set is that set. One
// that starts with `in_` is 1 if a run is still going on at the block's end, and 0 if it isn't.
type Carries {
  in_escape: Row = empty_row,
  in_string: Row = empty_row,
  in_comment: Row = empty_row,
  in_cr_gap: Row = empty_row,
  in_indent: Row = empty_row,
  in_path: Row = empty_row,
  in_path_gap: Row = empty_row,
  in_name: Row = empty_row,
  in_name_gap: Row = empty_row,
  in_value_gap: Row = empty_row,
  in_values: Row = empty_row,
  in_decimal: Row = empty_row,
  open_strings: Row = empty_row,
  newlines: Row = empty_row,
  inner_slashes: Row = empty_row,
  ps: Row = empty_row,
  hs: Row = empty_row,
  assignments: Row = empty_row,
  cells: Row = empty_row,
  ampersands: Row = empty_row,
  leading_zeros: Row = empty_row,
  xs: Row = empty_row,
  large_digits: Row = empty_row,
  digits: Row = empty_row,
  two_digits: Row = empty_row,
  four_digits: Row = empty_row,
  eight_digits: Row = empty_row,
}

type Distance = Int where 1 <= it < 64

// The positions that are `distance` after those in `set`. `earlier` is the last block's set.
inline fn after(set: u64, earlier: u64, distance: Distance = 1) -> u64 {
  (set <<% distance) | (earlier >> (64 - distance))
}

// Moves each of `starts` forward until it's outside `run`. An addition's carry does just that.
inline fn skip(starts: u64, run: u64, edit carry: u64) -> u64 {
  (rippled(starts, run, edit carry) | starts) & ~run
}

// The positions that `skip` would pass over.
inline fn span(starts: u64, run: u64, edit carry: u64) -> u64 {
  (~rippled(starts, run, edit carry) | starts) & run
}

inline fn rippled(starts: u64, run: u64, edit carry: u64) -> u64 {
  sum = (starts & run) +% run +% carry
  carry = (run & (starts | ~sum)) >> 63
  sum
}

// The bytes that follow an odd number of backslashes.
inline fn escaped_by(backslashes: u64, edit carry: u64) -> u64 {
  odd_bits: u64 = 0xaaaa_aaaa_aaaa_aaaa
  unescaped = backslashes & ~carry
  pairs = (((unescaped <<% 1) | odd_bits) -% unescaped) ^ odd_bits
  escaped = pairs ^ (backslashes | carry)
  carry = (pairs & backslashes) >> 63
  escaped
}

// The positions where a line has had an odd number of quotes so far.
inline fn quoted_by(quotes: u64, newlines: u64, edit carry: u64) -> u64 {
  var odd = quotes ^ carry
  odd ^= odd <<% 1
  odd ^= odd <<% 2
  odd ^= odd <<% 4
  odd ^= odd <<% 8
  odd ^= odd <<% 16
  odd ^= odd <<% 32

  // A comment may have a lone quote, so flip each line that starts out odd.
  quoted = (odd ^ ~(~newlines +% ((odd & newlines) <<% 1))) & ~newlines
  carry = quoted >> 63
  quoted
}

// Returns whether no rule is broken. `planes` has one more step than the findings, to look ahead.
simd fn apply_rules(planes: [Planes], edit saved: Carries, edit findings: [Findings]) -> Bool {
  require planes.size == findings.size + 1

  simd512.enable()
  var last = saved, mistakes = empty_row
  for step in 0..findings.size {
    here = planes[step]
    next = planes[step + 1]
    var landmark_row = empty_row, fixup_row = empty_row, long_row = empty_row
    for lane in 0..lane_count {
      newlines = in_class(here, lane, newline)
      slashes = in_class(here, lane, slash)

      // Strings and comments come first, since nothing inside them counts.
      escaped = escaped_by(in_class(here, lane, backslash), edit last.in_escape[lane])
      quotes = in_class(here, lane, quote) & ~escaped
      quoted = quoted_by(quotes, newlines, edit last.in_string[lane])
      before_slash = (slashes >> 1) | (in_class(next, lane, slash) <<% 63)
      comments = span(slashes & before_slash & ~quoted, ~newlines, edit last.in_comment[lane])
      open_strings = quoted & ~comments
      var wrong = after(open_strings, last.open_strings[lane]) & newlines

      code = ~(comments | quoted | quotes)
      blanks = in_class(here, lane, blank)
      ignored = (blanks & code) | comments
      name_chars = here[3][lane] & code

      // After a CR, a comment has nothing but blanks.
      wrong |= skip(comments & here[4][lane], blanks, edit last.in_cr_gap[lane]) & ~newlines

      // A line starts with a path or a name, or is empty.
      firsts = skip(after(newlines, last.newlines[lane]), ignored, edit last.in_indent[lane])
      wrong |= firsts & ~(slashes | name_chars | newlines)

      // A path has no slash at its end, unless it's the root, and nothing else is on its line.
      path_starts = firsts & slashes
      path_ends = skip(path_starts, name_chars | (slashes & code), edit last.in_path[lane])
      inner_slashes = slashes & ~path_starts
      wrong |= path_ends & (comments | after(inner_slashes, last.inner_slashes[lane]))
      wrong |= skip(path_ends, ignored, edit last.in_path_gap[lane]) & ~newlines

      // A name is followed by nothing, or by = and at least one value.
      name_ends = skip(firsts & name_chars, name_chars, edit last.in_name[lane])
      after_names = skip(name_ends, ignored, edit last.in_name_gap[lane])
      assignments = after_names & ~newlines
      wrong |= assignments & ~in_class(here, lane, equals)
      value_starts =
        skip(after(assignments, last.assignments[lane]), ignored, edit last.in_value_gap[lane])
      wrong |= value_starts & newlines

      // Any value that isn't a string is a cell, and a blank or the line's end comes after it.
      cells = span(value_starts, ~newlines, edit last.in_values[lane]) & code & ~blanks
      after_cells = after(cells, last.cells[lane])
      cell_starts = cells & ~after_cells
      cell_ends = after_cells & ~cells
      wrong |= cell_ends & ~(blanks | newlines)

      // A cell may start with &, and then has decimal digits, or 0x and hex digits.
      ampersands = cell_starts & in_class(here, lane, ampersand)
      fixup_starts = after(ampersands, last.ampersands[lane])
      number_starts = (cell_starts & ~ampersands) | fixup_starts
      leading_zeros = number_starts & in_class(here, lane, zero)
      xs = after(leading_zeros, last.leading_zeros[lane]) & in_class(here, lane, letter_x)
      digits = cells & here[3][lane] & here[2][lane]
      hex_letters = in_class(here, lane, hex_letter)
      wrong |= cells & ~(ampersands | xs | digits)
      wrong |= (number_starts | after(xs, last.xs[lane])) & ~digits
      wrong |= span(number_starts, digits, edit last.in_decimal[lane]) & hex_letters

      // A number fits in 32 bits unless it has 9 hex digits, 10 decimal ones from 4 up, or more.
      two_digits = digits & after(digits, last.digits[lane])
      four_digits = two_digits & after(two_digits, last.two_digits[lane], 2)
      eight_digits = four_digits & after(four_digits, last.four_digits[lane], 4)
      large_digits = in_class(here, lane, four_to_nine)
      long_row[lane] = cell_ends
        & after(eight_digits, last.eight_digits[lane])
        & after(digits, last.digits[lane], 9)
        & (after(xs, last.xs[lane], 10)
          | (after(digits, last.digits[lane], 10)
            & (after(large_digits, last.large_digits[lane], 10)
              | after(xs, last.xs[lane], 11)
              | after(digits, last.digits[lane], 11))))

      // Few other names have "ph" 7 bytes from their end.
      ps = in_class(here, lane, letter_p)
      hs = in_class(here, lane, letter_h)
      landmark_row[lane] =
        path_starts | (name_ends & after(ps, last.ps[lane], 7) & after(hs, last.hs[lane], 6))
      fixup_row[lane] = fixup_starts
      mistakes[lane] |= wrong

      last.open_strings[lane] = open_strings
      last.newlines[lane] = newlines
      last.inner_slashes[lane] = inner_slashes
      last.assignments[lane] = assignments
      last.cells[lane] = cells
      last.ampersands[lane] = ampersands
      last.leading_zeros[lane] = leading_zeros
      last.xs[lane] = xs
      last.digits[lane] = digits
      last.two_digits[lane] = two_digits
      last.four_digits[lane] = four_digits
      last.eight_digits[lane] = eight_digits
      last.large_digits[lane] = large_digits
      last.ps[lane] = ps
      last.hs[lane] = hs
    }

    findings[step] = Findings {
      landmarks: landmark_row,
      handles_and_fixups: fixup_row,
      long_numbers: long_row,
    }
  }

  saved = last
  mistakes == empty_row
}
