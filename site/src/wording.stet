// A draft's lines never have what the cook avoids, but an editor's words may mention it. So this
// warning goes wherever those words are written or read.
import ../../share/names { mentions, plain_name }
import ../../share/ticks { Ticks }
import ../../src/ingredients { ListedIngredient }
import ../../src/outline { Outline }

// `plain_names` are all that it has had, since words may be older than a rename.
data Avoided { name: Text, plain_names: List<Text> }

// The cook whom the words are for. `cook` is their name, or none if they're the one who's reading.
pub type Audience { cook: Text?, avoided: List<Avoided> }

pub fn Audience.new(all: [ListedIngredient], lists: Ticks, cook: Text? = none) -> Audience {
  avoided = all.filter(it => lists.is_avoided(it.id, it.details)).map(it => Avoided {
    name: it.details.name,
    plain_names: (it.earlier_names + [it.details.name]).map(name => plain_name(name)),
  })

  Audience { cook, avoided }
}

// Returns the present name of each avoided ingredient that any of the texts mentions.
pub fn Audience.avoided_in(self, texts: [Text]) -> List<Text> {
  plain_texts = texts.map(text => plain_name(text))
  @avoided.filter(it => mentions(plain_texts, it.plain_names)).map(it => it.name)
}

pub view WordsWarning(
  audience: Audience,
  message: Text,
  notes: List<Text> = [],
  within: Str = "answer",
) {
  // These are apart so that a keystroke doesn't have every note read again.
  live in_notes = audience.avoided_in(notes)
  live in_message = audience.avoided_in([message])
  live names =
    audience.avoided.map(it => it.name).filter(name => @in_notes.has(name) or @in_message.has(name))
  live who = audience.cook.map(cook => "{cook} avoids") else "you avoid"

  if not @names.is_empty() {
    <p class="alert danger typed" role="alert">
      "The words of this {within} mention something that {@who}: {@names.join(", ")}."
    </p>
  }
}

pub fn notes_of(shown: Outline) -> List<Text> {
  [shown.credit.note] + shown.steps.filter_map(step => step.swap?.note)
}
