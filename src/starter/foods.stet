// The ingredients that a new desk can start with. Each one's id is its case's name.
import ../../share/amounts { Measure }
import ../../share/food { Ingredient, Kind, Shelf }

pub table Food   | shelf: Shelf | title: Str             | about: Str                     | measure: Measure {
  water          | :basics      | "Water"                | ""                             | :volume
  salt           | :basics      | "Salt"                 | ""                             | :volume
  sugar          | :basics      | "Sugar"                | "White, granulated"            | :volume
  oil            | :basics      | "Neutral oil"          | "Rapeseed or sunflower"        | :volume
  soy_sauce      | :seasonings  | "Soy sauce"            | "Koikuchi, the everyday kind"  | :volume
  usukuchi       | :seasonings  | "Usukuchi"             | "Pale, saltier soy sauce"      | :volume
  tamari         | :seasonings  | "Tamari"               | "Soy sauce made without wheat" | :volume
  miso           | :seasonings  | "White miso"           | "Mild rice and soybean paste"  | :volume
  mentsuyu       | :seasonings  | "Mentsuyu"             | "Noodle soup base"             | :volume
  ponzu          | :seasonings  | "Ponzu"                | "Citrus soy sauce"             | :volume
  tonkatsu       | :seasonings  | "Tonkatsu sauce"       | "Thick, fruity brown sauce"    | :volume
  worcestershire | :seasonings  | "Worcestershire sauce" | ""                             | :volume
  ketchup        | :seasonings  | "Ketchup"              | ""                             | :volume
  fish_sauce     | :seasonings  | "Fish sauce"           | ""                             | :volume
  kewpie         | :seasonings  | "Japanese mayonnaise"  | "Made with yolks alone"        | :volume
  mayonnaise     | :seasonings  | "Mayonnaise"           | ""                             | :volume
  mirin          | :bottles     | "Mirin"                | "Sweet rice wine"              | :volume
  sake           | :bottles     | "Sake"                 | "Dry rice wine"                | :volume
  wine           | :bottles     | "White wine"           | "Dry"                          | :volume
  sherry         | :bottles     | "Dry sherry"           | ""                             | :volume
  rice_vinegar   | :bottles     | "Rice vinegar"         | "Komezu"                       | :volume
  sushi_vinegar  | :bottles     | "Sushi vinegar"        | "Sweetened and salted"         | :volume
  cider_vinegar  | :bottles     | "Cider vinegar"        | ""                             | :volume
  grape_juice    | :bottles     | "White grape juice"    | ""                             | :volume
  apple_juice    | :bottles     | "Apple juice"          | ""                             | :volume
  honey          | :sweeteners  | "Honey"                | ""                             | :volume
  brown_sugar    | :sweeteners  | "Brown sugar"          | ""                             | :volume
  kuromitsu      | :sweeteners  | "Kuromitsu"            | "Black sugar syrup"            | :volume
  dashi          | :stocks      | "Dashi"                | "Kelp and bonito stock"        | :volume
  dashi_powder   | :stocks      | "Dashi powder"         | "Instant stock granules"       | :volume
  kombu          | :stocks      | "Kombu"                | "Dried kelp"                   | :weight
  katsuobushi    | :stocks      | "Katsuobushi"          | "Bonito flakes"                | :weight
  shiitake       | :stocks      | "Dried shiitake"       | ""                             | :count
  porcini        | :stocks      | "Dried porcini"        | ""                             | :weight
  chicken_stock  | :stocks      | "Chicken stock"        | ""                             | :volume
  katakuriko     | :flours      | "Katakuriko"           | "Potato starch"                | :volume
  kuzu           | :flours      | "Kuzu"                 | "Kudzu root starch"            | :volume
  cornstarch     | :flours      | "Cornstarch"           | "Cornflour"                    | :volume
  flour          | :flours      | "Plain flour"          | ""                             | :volume
  panko          | :flours      | "Panko"                | "Coarse breadcrumbs"           | :volume
  bread          | :flours      | "White bread"          | "Sliced"                       | :count
  cornflakes     | :flours      | "Cornflakes"           | ""                             | :volume
  yuzu           | :fresh       | "Yuzu juice"           | "A fragrant, sour citrus"      | :volume
  lemon          | :fresh       | "Lemon juice"          | ""                             | :volume
  lime           | :fresh       | "Lime juice"           | ""                             | :volume
  orange         | :fresh       | "Orange juice"         | ""                             | :volume
  shiso          | :fresh       | "Shiso"                | "Perilla leaves"               | :count
  basil          | :fresh       | "Basil"                | "Leaves"                       | :count
  mint           | :fresh       | "Mint"                 | "Leaves"                       | :count
  daikon         | :fresh       | "Daikon"               | "Long white radish"            | :weight
  turnip         | :fresh       | "Turnip"               | ""                             | :weight
  wasabi         | :spices      | "Wasabi"               | ""                             | :volume
  horseradish    | :spices      | "Horseradish"          | "Grated, not creamed"          | :volume
  shichimi       | :spices      | "Shichimi"             | "Seven-spice chili blend"      | :volume
  chili          | :spices      | "Chili flakes"         | ""                             | :volume
  sesame_seeds   | :spices      | "Sesame seeds"         | ""                             | :volume
  nerigoma       | :spices      | "Nerigoma"             | "Toasted sesame paste"         | :volume
  tahini         | :spices      | "Tahini"               | ""                             | :volume
  peanut_butter  | :spices      | "Peanut butter"        | "Smooth"                       | :volume
}

fn foods_with(kind: Kind) -> List<Food> {
  match kind {
    :alcohol => [:mentsuyu, :ponzu, :mirin, :sake, :wine, :sherry]
    :meat => [:chicken_stock]
    :fish => [:mentsuyu, :ponzu, :worcestershire, :fish_sauce, :dashi, :dashi_powder, :katsuobushi]
    :egg => [:kewpie, :mayonnaise]
    :dairy => [:bread]
    :gluten => [
      :soy_sauce, :usukuchi, :mentsuyu, :ponzu, :tonkatsu, :worcestershire, :flour, :panko, :bread,
      :cornflakes,
    ]
    :soy => [:soy_sauce, :usukuchi, :tamari, :miso, :mentsuyu, :ponzu, :tonkatsu, :kewpie, :bread]
    :sesame => [:shichimi, :sesame_seeds, :nerigoma, :tahini]
    :peanuts => [:peanut_butter]
    :shellfish | :tree_nuts => []
  }
}

pub fn Food.ingredient(self) -> Ingredient {
  Ingredient {
    name: @title,
    description: @about,
    shelf: @shelf,
    measure: @measure,
    contains: Kind.all.filter(kind => foods_with(kind).has(self)),
  }
}
