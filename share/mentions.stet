// Which ingredients an editor's words mention. The page warns by this, and the server stops a press
// whose page hasn't shown that warning. They have to agree, so neither works it out by itself.
import ./food { IngredientName }
import ./names { plain_name }
import ./steps { Credit, Step }

// All that an ingredient has been called, since words may be older than a rename.
pub type Names { pub readonly present: Text, plain: List<Text> }

pub fn Names.new(present: IngredientName, earlier: List<IngredientName>) -> Names {
  Names { present, plain: (earlier + [present]).map(name => plain_name(name)) }
}

// Texts that are ready to be searched for names.
pub type Wording { plain: List<Text> }

pub fn Wording.new(texts: [Text]) -> Wording {
  Wording { plain: texts.map(text => plain_name(text)) }
}

// A name counts even inside a longer word.
pub fn Wording.mentions(self, ingredient: Names) -> Bool {
  ingredient.plain.any(name => @plain.any(text => text.contains(name)))
}

// The notes that a cook reads with an answer: its own substitution's, and each swap's.
pub fn notes_of(chosen: Credit, steps: [Step]) -> List<Text> {
  [chosen.note] + steps.filter_map(step => step.swap?.note)
}
