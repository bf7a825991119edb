// Finds every occurrence of a phrase in one pass, however much the text repeats itself. This is the
// Z algorithm: what has matched once isn't compared again.
import cost
import ./markup { Symbol }

// Returns where each occurrence begins, including those that overlap.
pub fn occurrences(text: [Symbol], phrase: [Symbol]) -> List<Int> {
  claim result == range_list(0, text.size - phrase.size + 1)
    .filter(start => agrees(text, phrase, start, phrase.size))
  claim cost.steps() <= 20 * (text.size + phrase.size + 1)

  repeats = repeats_of(phrase)
  var starts = List<Int>(), seen = Match { start: 0, end: 0 }
  for start in 0..text.size - phrase.size + 1 {
    invariant cost.steps() <= 20 * phrase.size + 10 * (1 + start + seen.end)

    if match_size(text, phrase, repeats, edit seen, start) == phrase.size { starts.push(start) }
  }

  starts
}

// The phrase's first `size` symbols are in the text at `start`.
pub spec fn agrees(text: [Symbol], phrase: [Symbol], start: Int, size: Int) -> Bool {
  0 <= start
    and 0 <= size <= phrase.size
    and start + size <= text.size
    and text[start..start + size] == phrase[..size]
}

spec fn is_longest(text: [Symbol], phrase: [Symbol], start: Int, size: Int) -> Bool {
  agrees(text, phrase, start, size)
    and (size == phrase.size or start + size == text.size or text[start + size] != phrase[size])
}

// A stretch of the text that's known to be the beginning of the phrase.
data Match { start: Size, end: Size }

spec fn Match.is_in(self, text: [Symbol], phrase: [Symbol]) -> Bool {
  agrees(text, phrase, @start, @end - @start)
}

// Returns how much of the phrase's beginning is repeated at each of its own positions.
fn repeats_of(phrase: [Symbol]) -> List<Size> {
  claim result.size >= phrase.size
    and every at, size in result { is_longest(phrase, phrase, at, size) }
  claim cost.steps() <= 20 * phrase.size + 10

  var repeats: List<Size> = [phrase.size], seen = Match { start: 0, end: 0 }
  for start in 1..phrase.size {
    invariant cost.steps() <= 10 * (start + seen.end)

    size = match_size(phrase, phrase, repeats, edit seen, start)
    repeats.push(size)
  }

  repeats
}

// Returns how much of the phrase is at `start`. `seen` is the earlier match that reaches furthest.
fn match_size(
  text: [Symbol],
  phrase: [Symbol],
  repeats: [Size],
  edit seen: Match,
  start: Size,
) -> Size {
  proved require start <= text.size and seen.is_in(text, phrase)
  proved require seen.end <= start or 0 <= start - seen.start < repeats.size
  proved require every at, size in repeats { is_longest(phrase, phrase, at, size) }
  claim is_longest(text, phrase, start, result)
  claim seen.is_in(text, phrase) and (seen == old seen or seen.start == start)
  claim cost.steps() <= 5 * (1 + seen.end - old seen.end)

  var size: Size = 0
  if start < seen.end {
    // Up to `seen.end` the text is a copy of the phrase, so it matches as the phrase does itself.
    repeated = repeats[start - seen.start]
    if start + repeated < seen.end { return repeated }
    size = seen.end - start
  }

  while size < phrase.size and start + size < text.size and text[start + size] == phrase[size] {
    size += 1
  }

  seen = Match { start, end: start + size }
  size
}
