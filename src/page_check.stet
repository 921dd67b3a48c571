// Checks that a copy's pages are the ones that its log describes. Each page has a checksum, and the
// control file has their sum, which is called the digest. If only some of a copy's files have been
// restored from a backup, its pages may be intact and yet have rows that no export would list.
import bitset { BitSet }
import ./problem { Problem }
import ./replica { Replica }

pub type Verdict =
  | sound
  // A page is damaged or lost, so there's no digest to compare, and the others may be wrong too.
  | damaged(first_page: Size)
  // Every page is intact, but they don't add up to the control file's digest.
  | wrong_pages

pub fn digest_of(checksums: [u64]) -> u64 {
  var digest = u64(0)
  for checksum in checksums { digest +%= checksum }
  digest
}

// Reads every page.
pub fn inspect(checked: Replica) -> Verdict {
  checksums = checked.checksums(checked.control.page_count)
  if checksums.find(none) is some(first_page) { return :damaged(first_page) }

  digest = digest_of(checksums.filter_map(checksum => checksum))
  if digest == checked.control.digest { :sound } else { :wrong_pages }
}

// This is for a source, a copy that's being cloned, and one whose rewind is about to finish.
pub fn require_sound(checked: Replica) {
  match inspect(checked) {
    :sound => {}
    :damaged(first_page) => fail Problem.damaged_page(checked.name(), first_page)
    :wrong_pages => fail Problem.wrong_pages(checked.name())
  }
}

// This is for a command that builds on a copy's rows. A damaged page is left for that command to
// find, if it needs the page.
pub fn require_not_restored<E>(checked: Replica, has_whole_tree: fn() -> Bool fails E | Problem) {
  is_restored = match inspect(checked) {
    :sound => false
    // No page is ever freed. So a short file that holds a whole tree wasn't cut short: it's older.
    :damaged(first_page) => first_page >= checked.disk.page_count() and has_whole_tree()
    :wrong_pages => true
  }

  if is_restored { fail Problem.wrong_pages(checked.name()) }
}

// This is for a damaged copy whose rewind is about to begin. Each intact page that neither log
// names should be the same as the source's, and comparing digests saves sending a checksum for
// each.
pub fn require_unnamed_pages_match<E>(
  target: Replica,
  named_here: BitSet,
  named_there: BitSet,
  digest_at_source: fn(BitSet) -> u64 fails E | Problem,
) {
  // An unlogged edit may have added pages that the control file doesn't count.
  count = max(target.control.page_count, target.disk.page_count())
  var pages = BitSet.new(), checksums = List<u64>()
  for number, checksum in target.checksums(count) {
    if checksum is some(intact) and not named_here.has(number) and not named_there.has(number) {
      pages.add(number)
      checksums.push(intact)
    }
  }

  if digest_of(checksums) != digest_at_source(pages) { fail Problem.wrong_pages(target.name()) }
}
