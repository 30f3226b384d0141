// Bag tags, and the ranges that abbreviate runs of them.
part proofs/tags

// A tag has ten digits: four that name its issuer, and then a serial number of six.
pub type Tag = Int where 0 <= it <= 9_999_999_999

const serials = 1_000_000
const max_count = 999  // A range's count has at most three digits.

pub type Count = Int where 1 <= it <= max_count

// A range ends by serial number 999999, since the next number is another issuer's tag.
pub data Range { first: Tag, count: Count } where first % serials + count <= serials

pub table RangeError | message: Str {
  not_a_tag          | "a tag has ten digits"
  bad_count          | "a range's count is from 1 to 999"
  past_last_serial   | "the range runs past serial number 999999"
}

pub fn tag_text(tag: Tag) -> Text { tag.zero_pad(10) }

pub fn parse_tag(digits: Str) -> Tag? {
  if digits.size != 10 { return none }
  Tag.of(try digits.parse_digits(10))
}

// Reads one tag, such as 0176100001, or a range, such as 0176100001/3.
pub fn Range.parse(word: Str) -> Range {
  // The range begins at the tag that's written, and has the count that's stated.
  claim if succeeds {
    word.size >= 10
      and parsed_int(word.bytes[..10]) == result.first
      and if word.size == 10 {
        result.count == 1
      } else {
        word.bytes[10] == '/' and parsed_int(word.bytes[11..]) == result.count
      }
  }

  (digits, suffix) = word.cut('/')
  first = parse_tag(digits) else fail RangeError.not_a_tag

  count_digits = suffix else "1"
  if count_digits.size > 3 { fail RangeError.bad_count }
  stated = count_digits.parse_digits(10) else fail RangeError.bad_count
  count = Count.of(stated) else fail RangeError.bad_count

  if first % serials + count > serials { fail RangeError.past_last_serial }
  Range { first, count }
}

pub Range is Shown {
  fn text(self) -> Text {
    claim result.size <= 14

    if @count == 1 { tag_text(@first) } else { "{tag_text(@first)}/{@count}" }
  }
}

pub proof fn range_reads_back(range: Range) { claim Range.parse("{range}") == range }

pub fn Range.last(self) -> Tag { @first + @count - 1 }

pub fn Range.tags(self) -> List<Tag> {
  // A range expands to exactly its stated count of consecutive tags.
  claim result.size == @count
  claim every i, tag in result { tag == @first + i }
  claim every tag: Tag { result.has(tag) == (@first <= tag < @first + @count) }

  // It never takes in another issuer's bag.
  claim every tag in result { tag / 1_000_000 == @first / 1_000_000 }

  var tags = List<Tag>()
  for offset in 0..@count { tags.push(@first + offset) }
  tags
}

// Some tags in order. They're held in the longest ranges that they allow, whatever ranges they
// came in, so `==` compares the tags and not how they were written.
pub type Tags { pub readonly ranges: List<Range> = [] }
  claim are_longest(@ranges)

pub fn Tags.new() -> Tags { Tags {} }

pub fn Tags.add(edit self, range: Range) {
  claim spelled_out(@ranges) == spelled_out(old @ranges) + covered(range)

  var joined = 0
  if @ranges.last() is some(last) and last.can_extend_to(range.first) {
    joined = min(range.count, max_count - last.count)
    @ranges[@ranges.size - 1] = Range { first: last.first, count: last.count + joined }
  }

  if joined < range.count {
    @ranges.push(Range { first: range.first + joined, count: range.count - joined })
  }
}

pub proof fn grouping_is_ignored(a: Tags, b: Tags) {
  claim (a == b) == (spelled_out(a.ranges) == spelled_out(b.ranges))

  if spelled_out(a.ranges) == spelled_out(b.ranges) { longest_are_unique(a.ranges, b.ranges) }
}

spec fn are_longest(ranges: [Range]) -> Bool {
  every i in 1..ranges.size { not ranges[i - 1].can_extend_to(ranges[i].first) }
}

pub spec fn spelled_out(ranges: [Range]) -> [Int] { ranges.flat_map(range => covered(range)) }

// Abbreviates each run of consecutive tags, as far as a range can reach.
pub fn abbreviate(tags: [Tag]) -> List<Range> {
  // The ranges expand to the same tags, with none lost or invented.
  claim result.flat_map(range => covered(range)) == tags
  claim result.size <= tags.size
  claim every tag: Tag {
    tags.has(tag) == any range in result { range.first <= tag < range.first + range.count }
  }

  var ranges = List<Range>()
  for at, tag in tags {
    invariant ranges.flat_map(range => covered(range)) == tags[..at]

    if ranges.last() is some(last) and last.can_extend_to(tag) {
      ranges[ranges.size - 1] = Range { first: last.first, count: last.count + 1 }
    } else {
      ranges.push(Range { first: tag, count: 1 })
    }
  }

  ranges
}

fn Range.can_extend_to(self, tag: Tag) -> Bool {
  tag == @first + @count and @count < max_count and tag % serials != 0
}

spec fn covered(range: Range) -> [Int] { range_list(range.first, range.first + range.count) }
