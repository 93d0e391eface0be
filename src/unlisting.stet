// The verdict `unlisted` changes no figure. Nothing calls this theorem, which is here to be proved.
import ./chain { Link }
import ./shelves
import ./sightings { Sighting }
import ./state { Entry, Shelf }

// An unlisted price counts just as an accepted one does, in its own week's figure and in all that
// later figures start from. Only its shelf's watch may differ.
pub proof fn unlisting_changes_no_figure(accepted: [Sighting], unlisted: [Sighting], link: Link) {
  require unlisted.size == accepted.size
  require every at, one in unlisted { one == accepted[at] or is_unlisting_of(one, accepted[at]) }
  claim sightings.observations(unlisted) == sightings.observations(accepted)
  claim every at, one in unlisted { one.suspicion() == accepted[at].suspicion() }
  claim every at, one in unlisted {
    Shelf { ..shelves.after(one, link), watch: none }
      == Shelf { ..shelves.after(accepted[at], link), watch: none }
  }
}

spec fn is_unlisting_of(one: Sighting, accepted: Sighting) -> Bool {
  one.entry.review?.verdict == some(:unlisted)
    and accepted.entry.review?.verdict == some(:accept)
    and accepted == Sighting { ..one, entry: Entry { ..one.entry, review: accepted.entry.review } }
}
