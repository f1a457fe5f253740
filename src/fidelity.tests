import ../share/amounts { Amount }
import ../share/recipes { Job }
import ./samples { saved, spoon_of }
import ./state { Substitution, empty_state }

fn sample_table() -> Substitutions {
  var db = empty_state()
  for (id, job, is_retired) in [
    ("mirin: sake sugar", Job.aroma, false),
    ("mirin: sugar", Job.sweetness, false),
    ("mirin: honey", Job.aroma, true),
    ("sake: wine water", Job.aroma, false),
    ("sake: water", Job.liquid, false),
    ("sake: gin", Job.aroma, true),
    ("wine: juice", Job.aroma, false),
  ] {
    recipe = saved(id, job).recipe
    db.substitutions.insert(id, Substitution { recipe, author_id: "eri", is_retired })
  }

  db.substitutions
}

// Judges a plan for a cook who needs mirin for its aroma.
fn passes(lines: [Line], chosen: Str = "mirin: sake sugar") -> Bool {
  asked = Asked { subject: :listed("mirin"), job: :aroma, amount: spoon_of("mirin").amount }
  is_faithful(sample_table(), Plan { substitution: chosen, lines }, asked)
}

fn kept(depth: Int, ingredient: Str) -> Line { Line { depth, part: spoon_of(ingredient) } }

fn swapped(depth: Int, id: Str) -> Line { Line { ..kept(depth, id.cut(':').0), swap: id } }

fn whole_plan() -> List<Line> {
  [
    swapped(0, "sake: wine water"),
    swapped(1, "wine: juice"),
    kept(2, "juice"),
    kept(1, "water"),
    kept(0, "sugar"),
  ]
}

test "a plan that follows its substitutions passes" {
  expect passes([kept(0, "sake"), kept(0, "sugar")])
  expect passes(whole_plan())
}

type Slip = left_out | repeated | other_ingredient | other_job | other_amount | other_depth

test "a slip in any one line is refused" {
  for slip in Slip.all {
    for at in 0..whole_plan().size {
      var lines = whole_plan()
      match slip {
        :left_out => _ = lines.remove(at)
        :repeated => lines.insert(at, whole_plan()[at])
        :other_ingredient => lines[at].part.ingredient = "salt"
        :other_job => lines[at].part.job = :heat
        :other_amount => lines[at].part.amount = Amount { number: 1, unit: :tsp }
        :other_depth => lines[at].depth = (lines[at].depth + 1) % 3
      }

      expect not passes(lines)
    }
  }
}

test "the editor's substitution has to be in use, for the ingredient and job that were asked" {
  expect not passes([kept(0, "juice")], chosen: "wine: juice")
  expect not passes([kept(0, "sugar")], chosen: "mirin: sugar")
  expect not passes([kept(0, "honey")], chosen: "mirin: honey")
  expect not passes([kept(0, "salt")], chosen: "mirin: salt")
}

test "a swap has to be in use, for its own line's ingredient and job" {
  (id, below) = each(
    ("wine: juice", "juice"),
    ("sake: water", "water"),
    ("sake: gin", "gin"),
    ("sake: salt", "salt"),
  )
  expect not passes([Line { ..kept(0, "sake"), swap: id }, kept(1, below), kept(0, "sugar")])
}

test "a retired substitution is found, whether it's the editor's or a swap" {
  plan = Plan { substitution: "mirin: sake sugar", lines: whole_plan() }
  expect uses_nothing_retired(sample_table(), plan)
  expect not uses_nothing_retired(sample_table(), Plan { ..plan, substitution: "mirin: honey" })
  lines = [swapped(0, "sake: gin"), kept(1, "gin"), kept(0, "sugar")]
  expect not uses_nothing_retired(sample_table(), Plan { ..plan, lines })
}
