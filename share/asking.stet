// What a cook asks.
import ./amounts { Amount }
import ./food { IngredientName, ShortText }
import ./recipes { Job, LongText }

// An ingredient's id, or else what the cook calls one that isn't on the list.
pub type Subject = listed(Text) | unlisted(IngredientName)

pub data Asked {
  subject: Subject,
  job: Job,
  amount: Amount,
  dish: ShortText = "",
  details: LongText = "",
}
