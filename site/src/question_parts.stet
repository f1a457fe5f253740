// What cooks' and editors' screens both show of a question.
import icons { Icon }
import ../../share/asking { Asked }
import ../../share/recipes { Job }
import ../../share/ticks { Ticks }
import ../../src/ingredients { ListedIngredient }

// Gives a text such as "3 tbsp for sweetness, in teriyaki".
pub fn summary(asked: Asked) -> Text {
  dish = if asked.dish.is_blank() { "" } else { ", in {asked.dish.trim()}" }
  "{asked.amount.text()} for {asked.job.purpose}{dish}"
}

// Lets an editor or the cook notice if the wrong ingredient was chosen.
pub view TypedName(typed: Text?, name: Str) {
  if typed is some(words) {
    <p class="typed">"Asked about “{words}”, which an editor took to be {name}."</p>
  }
}

pub view FirstJob(first: Job?, now: Job, cook: Str) {
  if first is some(job) and job != now {
    <p>"{cook} first said {job.purpose}, and then agreed that it's there for {now.purpose}."</p>
  }
}

pub view JobIcon(job: Job) {
  <span class="job-icon job-{job.name}"><Icon name={job_drawing(job)}/></span>
}

table job_drawing(job: Job) -> icons.Drawing {
  :sweetness  => icons.candy
  :stock      => icons.soup
  :thickening => icons.cooking_pot
  :seasoning  => icons.sparkles
  :sourness   => icons.citrus
  :aroma      => icons.leaf
  :heat       => icons.flame
  :richness   => icons.egg_fried
  :coating    => icons.drumstick
  :texture    => icons.carrot
  :liquid     => icons.droplet
  :other      => icons.ellipsis
}

// Something that a cook both has and avoids isn't listed as theirs to cook with.
pub view KitchenSummary(lists: Ticks, all: List<ListedIngredient>) {
  live usable =
    all.filter(it => lists.is_usable(it.id, it.details)).map(it => Text(it.details.name))
  live avoided = lists.avoided_kinds.map(kind => "All {kind.label.lower_ascii()}")
    + all.filter(it => lists.avoids.has(it.id)).map(it => Text(it.details.name))

  <div class="stack lists">
    <h3 class="eyebrow">"To avoid"</h3>
    if @avoided.is_empty() {
      <p class="muted">"Nothing is ticked."</p>
    } else {
      <ul class="chips avoids">
        for i, name in @avoided key i { <li class="badge danger">{name}</li> }
      </ul>
    }
    <h3 class="eyebrow">"To cook with"</h3>
    if @usable.is_empty() {
      <p class="warning">"Nothing is ticked, so no substitution can be made yet."</p>
    } else {
      <ul class="chips has">
        for name in @usable { <li class="badge success">{name}</li> }
      </ul>
    }
  </div>
}
