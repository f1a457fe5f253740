// What the scenes about questions and answers have in common.
import server/scenarios { TestClient }
import ../share/amounts { Amount, Number, Unit }
import ../share/asking { Asked }
import ../share/recipes { Job }
import ./account { joined }
import ./kitchen
import ./library
import ./people { invited }
import ./starter/foods { Food }

// Returns Eri, an editor who has loaded the starter set.
pub fn stocked_desk() -> TestClient {
  (eri, _) = invited("Eri", :editor)
  eri.send(Server.library.load_starter())
  eri
}

pub fn cook_with(name: Str, at_home: [Food]) -> TestClient {
  cook = joined(name)
  for food in at_home { cook.send(Server.kitchen.set(:has(food.name), true)) }
  cook
}

pub fn asking_for(number: Number, unit: Unit, food: Food, job: Job) -> Asked {
  Asked { subject: :listed(food.name), job, amount: Amount { number, unit } }
}

pub fn about_mirin() -> Asked { asking_for(3, :tbsp, :mirin, :sweetness) }
