// Says how alike two names are. Whether they're one person depends on more than that.
import ./names { Name }
import ./words

pub type Likeness =
  | identical        // Apart from case, accents and punctuation.
  | similar          // As "Bob Lee" is to "Robert Lee".
  | partial          // One lacks a first name or a surname, and the rest is alike.
  | first_name_only  // The surnames differ, as they may after a marriage.
  | unlike

// A name in the form that's compared.
pub type Key {
  given: Text,
  first: Text,  // The first word of `given`.
  nickname_groups: List<Size>,
  surname: Text,
  surname_parts: List<Text>,
  generation: Text,
  title: Text,
  honorific: Honorific?,
}

type Honorific = mr | mrs

pub fn Key.new(name: Name) -> Key {
  given = parts_of(name.given)
  first = given.first() else ""
  surname_parts = parts_of(name.surname)
  var nickname_groups = List<Size>()
  for at, group in nicknames {
    if group.split(' ').has(first) { nickname_groups.push(at) }
  }

  Key {
    given: given.join(""),
    first,
    nickname_groups,
    surname: surname_parts.join(""),
    surname_parts,
    generation: generation_for(words.key_of(name.suffix)),
    title: words.key_of(name.title),
    honorific: honorific_for(words.key_of(name.title)),
  }
}

fn parts_of(text: Str) -> List<Text> {
  words.key_of(text).replace("'", "").replace("-", " ").words().map(part => copy part)
}

table generation_for(suffix: Str) -> Text {
  "jnr"                  => "jr"
  "snr"                  => "sr"
  "phd" or "md" or "esq" => ""
  else                   => suffix
}

table honorific_for(title: Str) -> Honorific? {
  "mr"                    => :mr
  "mrs" or "ms" or "miss" => :mrs
  else                    => none
}

pub fn compare(a: Key, b: Key) -> Likeness {
  lacks_given = a.given.is_empty() or b.given.is_empty()
  if not lacks_given and not are_first_names_alike(a, b) { return :unlike }

  titles_clash = a.honorific is not none and b.honorific is not none and a.honorific != b.honorific
  generations_clash =
    not a.generation.is_empty() and not b.generation.is_empty() and a.generation != b.generation
  if generations_clash or (lacks_given and titles_clash) { return :unlike }

  // A title may be all that tells two half names apart, as with Mrs Lee and Miss Lee.
  titles_differ = a.title != b.title and not a.title.is_empty() and not b.title.is_empty()
  if a.given == b.given
      and a.surname == b.surname
      and a.generation == b.generation
      and not titles_clash
      and not (titles_differ and (lacks_given or a.surname.is_empty())) {
    return :identical
  }

  if a.surname.is_empty() or b.surname.is_empty() {
    return if lacks_given { :unlike } else { :partial }
  }

  if are_surnames_alike(a, b) {
    return if lacks_given { :partial } else { :similar }
  }

  if lacks_given { :unlike } else { :first_name_only }
}

// Whether two names in one row may be one person. There, a "Jr" on one of them tells them apart.
pub fn may_be_repeat(a: Name, b: Name) -> Bool {
  (first, second) = (Key(a), Key(b))
  not first.given.is_empty()
    and not second.given.is_empty()
    and first.generation == second.generation
    and compare(first, second) is :identical | :similar | :partial
}

fn are_first_names_alike(a: Key, b: Key) -> Bool {
  a.first.starts_with(b.first)
    or b.first.starts_with(a.first)
    or a.nickname_groups.any(group => b.nickname_groups.has(group))
    or is_one_slip_apart(a.first, b.first)
}

// One half of a double surname is like the whole.
fn are_surnames_alike(a: Key, b: Key) -> Bool {
  a.surname == b.surname
    or a.surname_parts.has(b.surname)
    or b.surname_parts.has(a.surname)
    or is_one_slip_apart(a.surname, b.surname)
}

// A slip adds, drops or changes a letter, or swaps two. Short names, such as Tom and Tim, are too
// close together for it to mean anything.
fn is_one_slip_apart(a: [u8], b: [u8]) -> Bool {
  if max(a.size, b.size) < 4 or (a.size - b.size).abs() > 1 { return false }
  shorter = min(a.size, b.size)
  var start = 0, end = 0
  while start < shorter and a[start] == b[start] { start += 1 }
  while start + end < shorter and a[a.size - 1 - end] == b[b.size - 1 - end] { end += 1 }

  left = a[start..a.size - end]
  right = b[start..b.size - end]
  (left.size <= 1 and right.size <= 1)
    or (left.size == 2 and right.size == 2 and left[0] == right[1] and left[1] == right[0])
}

// Short forms that simply begin the full name, as Sam does, needn't be here.
const nicknames: List<Text> = [
  "alexander alexandra alex sandy sasha",
  "andrew andy drew",
  "anthony tony",
  "ann anne annie nancy",
  "catherine katherine kathryn kathleen cathy kathy kate katie kit",
  "charles charlie chuck",
  "charlotte charlie lottie",
  "daniel danny",
  "david dave",
  "deborah debbie",
  "dorothy dot dottie",
  "edward ed eddie ted teddy ned",
  "elizabeth liz lizzie beth betty betsy libby",
  "eleanor ellie nell nora",
  "francis frances frank frankie",
  "henry harold harry hank hal",
  "james jim jimmy jamie",
  "jacob jake",
  "jennifer jenny",
  "john jonathan jon jack johnny",
  "joseph joe joey",
  "lawrence laurence larry",
  "margaret maggie meg peggy",
  "mary molly polly",
  "michael mike mick mickey",
  "nicholas nick nicky",
  "patricia patty trish tricia",
  "rebecca becky becca",
  "richard rick ricky dick",
  "robert bob bobby robbie bert",
  "stephen steven steve",
  "susan sue susie suzy",
  "theodore ted teddy",
  "thomas tom tommy",
  "victoria vicky tori",
  "william bill billy liam",
]
