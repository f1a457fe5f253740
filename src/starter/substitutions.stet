// The substitutions that a new desk can start with.
import ../../share/amounts { Amount, Number, Unit }
import ../../share/recipes { Job, Part, Recipe }
import ./foods { Food }

pub fn part(number: Number, unit: Unit, food: Food, job: Job) -> Part {
  Part { ingredient: food.name, job, amount: Amount { number, unit } }
}

pub const all: List<Recipe> = [
  Recipe {
    replaces: part(1, :tbsp, :mirin, :sweetness),
    parts: [part(1, :tbsp, :sake, :aroma), part(1, :tsp, :sugar, :sweetness)],
    note: "Stir until the sugar dissolves, and simmer for a minute.",
  },
  Recipe {
    replaces: part(1, :tbsp, :mirin, :sweetness),
    parts: [part(1, :tsp, :honey, :sweetness), part(2, :tsp, :water, :liquid)],
    note: "Honey gives the same shine but catches sooner, so lower the heat.",
  },
  Recipe {
    replaces: part(1, :tbsp, :sake, :aroma),
    parts: [part(1, :tbsp, :sherry, :aroma)],
    note: "Use a fino, and not a cream sherry.",
  },
  Recipe {
    replaces: part(1, :tbsp, :sake, :aroma),
    parts: [part(2, :tsp, :wine, :aroma), part(1, :tsp, :water, :liquid)],
    note: "Wine is sharper than sake, and the water softens it.",
  },
  Recipe {
    replaces: part(2, :tbsp, :wine, :aroma),
    parts: [part(5, :tsp, :grape_juice, :aroma), part(1, :tsp, :lemon, :sourness)],
    note: "This is sweeter than wine, so taste before adding sugar.",
  },
  Recipe {
    replaces: part(1, :tbsp, :grape_juice, :aroma),
    parts: [part(1, :tbsp, :apple_juice, :aroma)],
    note: "Clear juice is best.",
  },
  Recipe {
    replaces: part(1, :tbsp, :sugar, :sweetness),
    parts: [part(2, :tsp, :honey, :sweetness)],
    note: "Honey is sweeter, so you need less.",
  },
  Recipe {
    replaces: part(2, :tbsp, :kuromitsu, :sweetness),
    parts: [part(2, :tbsp, :brown_sugar, :sweetness), part(1, :tbsp, :water, :liquid)],
    note: "Simmer until it coats a spoon, and let it cool.",
  },
  Recipe {
    replaces: part(500, :ml, :dashi, :stock),
    parts: [
      part(5, :g, :kombu, :stock), part(10, :g, :katsuobushi, :stock),
      part(550, :ml, :water, :liquid),
    ],
    note: "Warm the kombu in the water, take it out before it boils, then steep the rest.",
  },
  Recipe {
    replaces: part(500, :ml, :dashi, :stock),
    parts: [part(1, :tsp, :dashi_powder, :stock), part(500, :ml, :water, :liquid)],
    note: "The powder is salted, so season lightly.",
  },
  Recipe {
    replaces: part(500, :ml, :dashi, :stock),
    parts: [part(3, :piece, :shiitake, :stock), part(550, :ml, :water, :liquid)],
    note: "Soak overnight in the fridge, and strain.",
  },
  Recipe {
    replaces: part(500, :ml, :dashi, :stock),
    parts: [part(250, :ml, :chicken_stock, :stock), part(250, :ml, :water, :liquid)],
    note: "Good in simmered dishes, but too heavy for a clear soup.",
  },
  Recipe {
    replaces: part(10, :g, :katsuobushi, :stock),
    parts: [part(1, :tsp, :fish_sauce, :stock)],
    note: "Add it off the heat, and use less salt.",
  },
  Recipe {
    replaces: part(3, :piece, :shiitake, :stock),
    parts: [part(8, :g, :porcini, :stock)],
    note: "Rinse them first, since they can be gritty.",
  },
  Recipe {
    replaces: part(1, :tbsp, :kuzu, :thickening),
    parts: [part(2, :tsp, :katakuriko, :thickening)],
    note: "It thins as it cools, so serve the dish hot.",
  },
  Recipe {
    replaces: part(1, :tbsp, :katakuriko, :thickening),
    parts: [part(1.5, :tbsp, :cornstarch, :thickening)],
    note: "Simmer for a full minute. It will be a little cloudier.",
  },
  Recipe {
    replaces: part(1, :tbsp, :cornstarch, :thickening),
    parts: [part(2, :tbsp, :flour, :thickening)],
    note: "Cook for three minutes to lose the raw taste.",
  },
  Recipe {
    replaces: part(4, :tbsp, :katakuriko, :coating),
    parts: [part(4, :tbsp, :cornstarch, :coating)],
    note: "Fry twice for the same crackle.",
  },
  Recipe {
    replaces: part(200, :ml, :panko, :coating),
    parts: [part(2, :piece, :bread, :coating)],
    note: "Freeze it without its crusts, grate it, and dry it in a low oven.",
  },
  Recipe {
    replaces: part(200, :ml, :panko, :coating),
    parts: [part(300, :ml, :cornflakes, :coating)],
    note: "Crush them coarsely. They brown quickly.",
  },
  Recipe {
    replaces: part(2, :tbsp, :usukuchi, :seasoning),
    parts: [
      part(1, :tbsp, :soy_sauce, :seasoning), part(0.5, :tsp, :salt, :seasoning),
      part(1, :tbsp, :water, :liquid),
    ],
    note: "This keeps the broth pale.",
  },
  Recipe {
    replaces: part(1, :tbsp, :soy_sauce, :seasoning),
    parts: [part(1, :tbsp, :tamari, :seasoning)],
    note: "Tamari is a little darker and rounder.",
  },
  Recipe {
    replaces: part(6, :tbsp, :mentsuyu, :seasoning),
    parts: [
      part(4, :tbsp, :dashi, :stock), part(1, :tbsp, :soy_sauce, :seasoning),
      part(1, :tbsp, :mirin, :sweetness),
    ],
    note: "Bring to the boil and cool. This is ready for dipping.",
  },
  Recipe {
    replaces: part(3, :tbsp, :tonkatsu, :seasoning),
    parts: [
      part(2, :tbsp, :ketchup, :richness),
      part(1, :tbsp, :worcestershire, :seasoning),
      part(1, :tsp, :sugar, :sweetness),
    ],
    note: "Whisk, and rest for ten minutes.",
  },
  Recipe {
    replaces: part(5, :tbsp, :ponzu, :seasoning),
    parts: [
      part(2, :tbsp, :soy_sauce, :seasoning), part(2, :tbsp, :yuzu, :sourness),
      part(1, :tbsp, :mirin, :sweetness),
    ],
    note: "It's better after a night in the fridge.",
  },
  Recipe {
    replaces: part(1, :tbsp, :yuzu, :sourness),
    parts: [part(2, :tsp, :lemon, :sourness), part(1, :tsp, :orange, :aroma)],
    note: "The orange rounds off the lemon.",
  },
  Recipe { replaces: part(1, :tbsp, :lemon, :sourness), parts: [part(1, :tbsp, :lime, :sourness)] },
  Recipe {
    replaces: part(4, :tbsp, :rice_vinegar, :sourness),
    parts: [part(3, :tbsp, :cider_vinegar, :sourness), part(1, :tbsp, :water, :liquid)],
    note: "Western vinegars are stronger, hence the water.",
  },
  Recipe {
    replaces: part(4, :tbsp, :sushi_vinegar, :seasoning),
    parts: [
      part(3, :tbsp, :rice_vinegar, :sourness), part(1.5, :tbsp, :sugar, :sweetness),
      part(1, :tsp, :salt, :seasoning),
    ],
    note: "Warm gently to dissolve, without boiling.",
  },
  Recipe {
    replaces: part(4, :tbsp, :kewpie, :richness),
    parts: [
      part(4, :tbsp, :mayonnaise, :richness), part(1, :tsp, :rice_vinegar, :sourness),
      part(0.5, :tsp, :sugar, :sweetness),
    ],
    note: "Whisk until smooth.",
  },
  Recipe {
    replaces: part(2, :tbsp, :nerigoma, :richness),
    parts: [part(2, :tbsp, :tahini, :richness)],
    note: "Tahini is less toasty.",
  },
  Recipe {
    replaces: part(2, :tbsp, :nerigoma, :richness),
    parts: [part(2, :tbsp, :peanut_butter, :richness)],
    note: "Use one that's unsweetened.",
  },
  Recipe {
    replaces: part(2, :tbsp, :tahini, :richness),
    parts: [part(4, :tbsp, :sesame_seeds, :richness), part(1, :tsp, :oil, :liquid)],
    note: "Toast the seeds, and grind them while they're warm.",
  },
  Recipe {
    replaces: part(2, :piece, :shiso, :aroma),
    parts: [part(2, :piece, :basil, :aroma), part(2, :piece, :mint, :aroma)],
    note: "Shred them at the last moment.",
  },
  Recipe {
    replaces: part(1, :tsp, :wasabi, :heat),
    parts: [part(1, :tsp, :horseradish, :heat)],
    note: "Most wasabi in tubes is horseradish anyway.",
  },
  Recipe {
    replaces: part(1, :tsp, :shichimi, :heat),
    parts: [part(0.5, :tsp, :chili, :heat), part(0.5, :tsp, :sesame_seeds, :aroma)],
    note: "Crush them together.",
  },
  Recipe {
    replaces: part(200, :g, :daikon, :texture),
    parts: [part(200, :g, :turnip, :texture)],
    note: "Turnip softens in half the time.",
  },
]
