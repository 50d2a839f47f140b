// Says which rows and guests a question is about. That's written in the question's Id, so that its
// answer can find them again when the question is worded differently, or no longer arises.
import codec
import sha256

// What the couple can type to correct a row. `guests` is for a row that's held back.
pub type Fact = guests | name | count | events | reply | address

// What a question asks, and the fact that answers it. These names are saved in Ids, so renaming one
// would make the couple's saved answers lapse.
pub table Ask      | fact: Fact? {
  held_row         | :guests
  name             | :name
  count            | :count
  no_events        | :events
  different_events | :events
  whose_reply      | :reply
  address          | :address
  replies_disagree | none
  narrow_reply     | none
  nameless_party   | none
  same_person      | none
  same_places      | none
  same_household   | none
  list             | none
  wording          | none
  companions_clash | none
}

pub fn Ask.compares(self) -> Bool { self is :same_person | :same_places | :same_household }

// No answer rewords these, and only their words tell two about one row apart.
pub fn Ask.has_fixed_wording(self) -> Bool {
  self is :held_row | :list | :wording | :companions_clash
}

// Digests of a row's list, of all that tells it from the other rows, and of its reply cells.
pub data Mark { list: Text = "", row: Text = "", replies: Text = "" }

// Says which part of a row is meant: a member, by their position, or a kind of companion.
pub data Tag { key: Text, name_digest: Text? = none }

// A named member's tag has their name in it, in case other options make the same cells read as
// other people.
pub fn member_tag(position: Str, name: Text?) -> Tag {
  Tag { key: position, name_digest: name.map(listed => digest(listed, 3)) }
}

fn Tag.written(self) -> Text {
  if @name_digest is some(name) { "{@key}_{name}" } else { @key }
}

fn read_tag(text: Str) -> Tag {
  (key, name_digest) = text.cut('_')
  Tag { key, name_digest }
}

// A row, and the parts of it that are meant. `tags` is empty if the whole row is.
pub data Spot { mark: Mark, tags: List<Tag> }

// `gist` is a digest of what an "ok" accepts. `round` is above that of any fact that had already
// corrected the same thing when the question was asked, so that the later fact counts.
pub data Anchor { ask: Ask, gist: Text, spots: List<Spot>, round: Int = 0 }

pub fn digest(text: Str, byte_count: Size) -> Text { codec.hex(sha256.sha256(text)[..byte_count]) }

// Makes it about these spots too. Their order doesn't count, so neither does that of the rows.
pub fn Anchor.include(edit self, spots: [Spot]) {
  merged = (@spots + spots).group_by(spot => copy spot.mark.row).map((_, same) => {
    var tags = same.flat_map(spot => spot.tags)
    if tags.size > 1 { tags = Set.of(tags).keys().sorted_by(tag => tag.written()) }
    Spot { mark: same[0].mark, tags }
  })

  @spots = merged.sorted_by(spot => copy spot.mark.row)
}

// Whether an "ok" to either would accept the same thing, for that one's guests.
pub fn Anchor.is_alike(self, other: Anchor) -> Bool { @ask == other.ask and @gist == other.gist }

// Two questions are about the same guests, or the same whole rows, if these are equal.
pub fn Anchor.subjects(self) -> List<Text> {
  @spots.flat_map(spot => {
    if spot.tags.is_empty() {
      [spot.mark.row]
    } else {
      spot.tags.map(tag => "{spot.mark.row}.{tag.written()}")
    }
  })
}

// Whether it stands for two named guests, because they're in one row and have one name.
pub fn Anchor.is_about_namesakes(self) -> Bool {
  @spots.any(spot => spot.tags.size > 1)
    and @spots.any(spot => spot.tags.any(tag => tag.name_digest is not none))
}

pub fn Anchor.written(self) -> Text {
  spots = @spots.map(spot => {
    marks: List<Text> = [spot.mark.list, spot.mark.row, spot.mark.replies]
    (marks + spot.tags.map(tag => tag.written())).join(".")
  })

  "{@ask.name}/{@round}/{@gist}/{spots.join("/")}"
}

pub fn read(text: Str) -> Anchor? {
  parts = text.split('/').list()
  [ask, round, gist, _, ..] = parts else return none
  var spots = List<Spot>()
  for part in parts[3..] {
    pieces = part.split('.').map(piece => copy piece)
    [list, row, replies, ..] = pieces else return none
    tags = pieces[3..].map(piece => read_tag(piece))
    spots.push(Spot { mark: Mark { list, row, replies }, tags })
  }

  Anchor { ask: try Ask.from_name(ask), gist, spots, round: Int(try u32.of(try round.to_int())) }
}
