import ./samples { saved, spoon_of, words }

// Plans "sake and sugar" for mirin. Each line gets a dash for each level that it's down.
fn planned(library: [Candidate], has: Str, avoids: Str = "") -> Text? {
  need = Need { replaced: "mirin", has: words(has), avoids: words(avoids) }
  found = try plan_for(saved("mirin: sake sugar"), need, library)
  found.lines.map(line => "{"-".repeat(line.depth)}{line.part.ingredient}").join(" ")
}

fn chain() -> List<Candidate> {
  [saved("sake: wine water"), saved("wine: juice"), saved("juice: grapes")]
}

test "nothing that the cook has is swapped" {
  expect planned(chain(), has: "sake sugar wine water") == "sake sugar"
}

test "the search goes two levels deep, and no further" {
  expect planned(chain(), has: "sugar water wine") == "sake -wine -water sugar"
  expect planned(chain(), has: "sugar water juice") == "sake -wine --juice -water sugar"
  expect planned(chain(), has: "sugar water grapes") is none
}

test "one missing part is enough to leave no plan" {
  expect planned(chain(), has: each("", "sake", "sugar wine")) is none
  need = Need { replaced: "mirin", has: ["wine", "water"], avoids: [] }
  expect obstacles(saved("mirin: sake sugar").recipe, need, chain()) == [spoon_of("sugar")]
}

test "an avoided ingredient isn't used at any level, even if the cook has it" {
  avoids = each("sugar", "sake", "wine", "juice")
  expect planned(chain(), has: "sugar water juice", avoids: avoids) is none
}

test "the ingredient being replaced doesn't come back, even if the cook has it" {
  library = [saved("sake: mirin"), saved("sake: sherry")]
  expect planned(library, has: "mirin sugar") is none
  expect planned(library, has: "mirin sugar sherry") == "sake -sherry sugar"
}

test "substitutions that go round in a circle lead nowhere" {
  expect planned([saved("sake: wine"), saved("wine: sake")], has: "sugar") is none
}

test "a substitution for another job isn't used" {
  expect planned([saved("sake: water", job: :liquid)], has: "water sugar") is none
}

test "the fewest swaps win, and then the earlier substitution" {
  library = chain() + [saved("sake: sherry water salt lemon"), saved("sake: gin")]
  expect planned(library, has: "sugar water juice sherry salt lemon gin")
    == "sake -sherry -water -salt -lemon sugar"
}

test "a plan that breaks the rule in any way doesn't suit the cook" {
  need = Need { replaced: "mirin", has: ["mirin", "sugar", "honey"], avoids: ["honey", "wine"] }
  sugar = Line { depth: 1, part: spoon_of("sugar") }
  swapped = Line { depth: 0, part: spoon_of("sake"), swap: "id" }
  expect Plan { substitution: "", lines: [swapped, sugar] }.suits(need)

  faulty: List<List<Line>> = [
    [],
    [swapped],
    [swapped, Line { ..sugar, depth: 0 }],
    [Line { ..swapped, part: spoon_of("wine") }, sugar],
    [Line { depth: 0, part: spoon_of(each("sake", "mirin", "honey")) }],
  ]
  for lines in faulty { expect not Plan { substitution: "", lines }.suits(need) }
}

// With so few, substitutions often lead to each other.
type Staple = mirin | sake | wine | sugar | honey | water
data Drawn { replaced: Staple, job: Bool, parts: List<Staple> } where 1 <= parts.size <= 3

fn Drawn.candidate(self) -> Candidate {
  parts = @parts.map(it => it.name).join(" ")
  saved("{@replaced.name}: {parts}", job: if @job { :aroma } else { :liquid })
}

test "a shortfall is each ingredient with which the search would find a plan" (
  chosen: Drawn,
  others: List<Drawn>,
  has: Staple?,
  avoids: Staple?,
) {
  (candidate, library) = (chosen.candidate(), others.map(it => it.candidate()))
  need = Need {
    replaced: "mirin",
    has: words(has?.name else ""),
    avoids: words(avoids?.name else ""),
  }

  found = shortfall(candidate.recipe.parts, 0, need, library)
  expect (found is none) == (plan_for(candidate, need, library) is not none)
  enough = found else return
  for extra in Staple.all {
    stocked = Need { ..need, has: need.has + words(extra.name) }
    expect enough.has(extra.name) == (plan_for(candidate, stocked, library) is not none)
  }
}

test "a shortfall goes two levels deep, and no further" {
  need = Need { replaced: "mirin", has: ["sugar", "water"], avoids: [] }
  found = shortfall(saved("mirin: sake sugar").recipe.parts, 0, need, chain())
  expect found?.keys() == ["sake", "wine", "juice"]
}
