// Helps the searches for a group to keep out the lines that the treasurer says are apart. A group
// that has one such line is looked for as if the other weren't there.
import ./money { Money }
import ./pool { Candidate }
import ./takings

// Each two lines that are apart may double the ways to choose among them.
const max_ways = 64

// Whether some two of these are apart.
pub fn has_clash(members: [Candidate]) -> Bool {
  members.any(member => member.is_apart_from_any(members))
}

// The ways to leave out just enough candidates that no two are apart. Each keeps their order, and
// those that keep the earlier candidates come first.
pub fn ways(candidates: [Candidate]) -> List<List<Candidate>> {
  claim every way in result {
    every each in way { candidates.has(each) }
  }

  if not has_clash(candidates) { return [copy candidates] }
  disputed = candidates.filter(each => each.is_apart_from_any(candidates))
  var choices: List<List<Candidate>> = [[]]
  for at, next in disputed {
    var grown = List<List<Candidate>>(), known = Set<List<Int>>()
    for kept in choices {
      if grown.size >= max_ways { break }
      is_rival = next.is_apart_from_any(kept)
      if is_rival { grown.push(kept) }
      with_next = without(kept, [next]) + [next]
      if known.add(ids(with_next)) and (not is_rival or accounts_for(with_next, disputed[..at])) {
        grown.push(with_next)
      }
    }

    grown.truncate(max_ways)
    choices = grown
  }

  choices.map(kept => without(candidates, kept))
}

// The same, and then the ways that are left for each line which is apart from some of them.
pub fn ways_for(lines: [Candidate], candidates: [Candidate]) -> List<List<Candidate>> {
  if candidates.all(each => each.apart_from is none) { return [copy candidates] }
  disputed = lines.filter(line => line.is_apart_from_any(candidates))
  ways(candidates) + disputed.flat_map(line => ways(without(candidates, [line])))
}

// What a search finds in the first of the ways where it finds anything.
pub fn first_found<T: Owned>(candidates: [Candidate], search: fn([Candidate]) -> T?) -> T? {
  if not has_clash(candidates) { return search(candidates) }
  for way in ways(candidates) {
    if search(way) is some(found) { return found }
  }

  none
}

// The candidates that aren't apart from any member of a group.
pub fn without(candidates: [Candidate], group: [Candidate]) -> List<Candidate> {
  candidates.filter(each => not each.is_apart_from_any(group))
}

fn ids(members: [Candidate]) -> List<Int> { members.map(member => member.id) }

// Whether each of `expected` is in a group, or is apart from a member.
pub fn accounts_for(group: [Candidate], expected: [Candidate]) -> Bool {
  expected.all(each => group.any(member => member.id == each.id or member.is_apart_from(each)))
}

// The latest run of entries that adds up to a total, and is only broken by those that are apart
// from its members. They're oldest first.
pub fn latest_run(entries: [Candidate], total: Money) -> List<Candidate>? {
  if not has_clash(entries) { return copy (try takings.latest_run(entries, total)) }
  ways(entries)
    .filter_map(way => takings.latest_run(way, total).map(run => copy run))
    .filter(run => accounts_for(run, entries.filter(each => run[0].id < each.id < last_id(run))))
    .max_by(last_id)
}

fn last_id(run: [Candidate]) -> Int { run[run.size - 1].id }
