// A draft's lines never have what the cook avoids, but an editor's words may mention it. So this
// warning goes wherever those words are written or read.
import ../../share/mentions { Names, Wording }
import ../../share/ticks { Ticks }
import ../../src/ingredients { ListedIngredient }

// The cook whom the words are for. `cook` is their name, or none if they're the one who's reading.
pub type Audience { cook: Text?, avoided: List<Names> }

pub fn Audience.new(all: [ListedIngredient], lists: Ticks, cook: Text? = none) -> Audience {
  avoided = all.filter(it => lists.is_avoided(it.id, it.details))
  Audience { cook, avoided: avoided.map(it => Names(it.details.name, it.earlier_names)) }
}

// Returns the present name of each avoided ingredient that any of the texts mentions.
pub fn Audience.avoided_in(self, texts: [Text]) -> List<Text> {
  wording = Wording(texts)
  @avoided.filter(it => wording.mentions(it)).map(it => it.present)
}

pub view WordsWarning(
  audience: Audience,
  message: Text,
  notes: List<Text> = [],
  within: Str = "answer",
) {
  // These are apart so that a keystroke doesn't have every note read again.
  live in_notes = audience.avoided_in(notes)
  live in_message = audience.avoided_in([message])
  live names = audience.avoided
    .map(it => it.present)
    .filter(name => @in_notes.has(name) or @in_message.has(name))
  live who = audience.cook.map(cook => "{cook} avoids") else "you avoid"

  if not @names.is_empty() {
    <p class="alert danger typed" role="alert">
      "The words of this {within} mention something that {@who}: {@names.join(", ")}."
    </p>
  }
}
