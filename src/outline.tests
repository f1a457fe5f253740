// Compares an outline's amounts with exact fractions, for drawn plans of every shape.
import ../share/amounts { Measure, Number, Unit, is_near }
import ../share/food { Ingredient }
import ../share/recipes { Part, Recipe }
import ./state { SavedIngredient, Substitution, empty_state }

// With so few, an ingredient often turns up at several levels.
table Staple | measure: Measure {
  water      | :volume
  sake       | :volume
  flour      | :weight
  egg        | :count
}

type Spoon = tbsp | tsp | ml
data Heap { staple: Staple, number: Number, spoon: Spoon }

// A plan as a tree. If a heap is swapped, `parts` stand in for `batch` of it, whatever staple that
// names. One that has no parts isn't swapped.
data Twig { heap: Heap, batch: Heap, parts: List<Heap> } where parts.size <= 3
data Branch { heap: Heap, batch: Heap, parts: List<Twig> } where parts.size <= 3
data Tree { wanted: Heap, batch: Heap, parts: List<Branch> } where 1 <= parts.size <= 4

fn Heap.part(self) -> Part {
  unit: Unit = match (@staple.measure, @spoon) {
    (:weight, _) => :g
    (:count, _) => :piece
    (:volume, :tbsp) => :tbsp
    (:volume, :tsp) => :tsp
    (:volume, :ml) => :ml
  }

  Part { ingredient: @staple.name, job: :texture, amount: Amount { number: @number, unit } }
}

// In hundredths of a milliliter, a gram or a piece.
fn Heap.hundredths(self) -> Int {
  match (@staple.measure, @spoon) {
    (:volume, :tbsp) => @number.units * 15
    (:volume, :tsp) => @number.units * 5
    else => @number.units
  }
}

data Fraction { above: i128 = 1, below: i128 = 1 }

fn Fraction.scaled(self, heap: Heap, batch: Heap) -> Fraction {
  Fraction {
    above: @above * heap.hundredths(),
    below: @below * Heap { ..batch, staple: heap.staple }.hundredths(),
  }
}

// A desk that has a tree's substitutions, the tree's lines, and the true amount of each.
type Worked { db: State, lines: List<Line> = [], exact: List<Portion> = [] }

fn Worked.new(tree: Tree) -> Worked {
  var worked = Worked { db: empty_state() }
  for staple in Staple.all {
    details = Ingredient { name: staple.name, measure: staple.measure }
    worked.db.ingredients.insert(staple.name, SavedIngredient { details, editor_id: "eri" })
  }

  worked.save("chosen", tree.wanted, tree.batch, tree.parts.map(it => it.heap))
  top = Fraction {}.scaled(tree.wanted, tree.batch)
  for branch in tree.parts {
    worked.add_line(0, top, branch.heap, branch.batch, branch.parts.map(it => it.heap))
    middle = top.scaled(branch.heap, branch.batch)
    for twig in branch.parts {
      worked.add_line(1, middle, twig.heap, twig.batch, twig.parts)
      bottom = middle.scaled(twig.heap, twig.batch)
      for heap in twig.parts { worked.add_line(2, bottom, heap, heap, []) }
    }
  }

  worked
}

fn Worked.add_line(edit self, depth: Int, scale: Fraction, heap: Heap, batch: Heap, parts: [Heap]) {
  var line = Line { depth, part: heap.part() }
  if not parts.is_empty() {
    id = "swap {@lines.size}"
    @save(id, heap, batch, parts)
    line.swap = id
  }

  @lines.push(line)
  size = F64(scale.above * heap.hundredths()) / F64(scale.below * 100)
  @exact.push(Portion { size, measure: heap.staple.measure })
}

fn Worked.save(edit self, id: Str, replaced: Heap, batch: Heap, parts: [Heap]) {
  replaces = Heap { ..batch, staple: replaced.staple }.part()
  recipe = Recipe { replaces, parts: parts.map(heap => heap.part()) }
  @db.substitutions.insert(id, Substitution { recipe, author_id: "eri" })
}

fn Worked.outline(self, wanted: Amount) -> Outline {
  Outline(@db, Plan { substitution: "chosen", lines: @lines }, wanted)
}

fn Worked.exact_total(self, ingredient: Str) -> Portion {
  staple = Staple.from_name(ingredient) else panic("that isn't a staple")
  var size = 0.0
  for i, line in @lines {
    if line.swap is none and line.part.ingredient == ingredient { size += @exact[i].size }
  }

  Portion { size, measure: staple.measure }
}

fn expect_same(shown: Portion, exact: Portion) {
  expect shown.measure == exact.measure and (shown.size / exact.size - 1.0).abs() < 1e-13
  expect is_near(shown.text(), exact)
}

test "each step and each total has its true amount, and reads back near to that" (tree: Tree) {
  worked = Worked(tree)
  shown = worked.outline(tree.wanted.part().amount)
  wanted_size = F64(tree.wanted.hundredths()) / 100.0
  expect_same(shown.portion, Portion { size: wanted_size, measure: tree.wanted.staple.measure })
  for i, exact in worked.exact { expect_same(shown.steps[i].portion, exact) }
  for total in shown.totals {
    expect_same(total.portion, worked.exact_total(total.ingredient))
  }
}

test "an amount in another measure gets one batch, and the outline says how much that is" (
  tree: Tree,
  number: Number,
) {
  worked = Worked(Tree { ..tree, wanted: tree.batch })
  unit: Unit = if tree.batch.staple.measure is :weight { :tsp } else { :g }
  expect worked.outline(Amount { number, unit }) == worked.outline(tree.batch.part().amount)
}
