// The curve that's being drawn in the workshop, which is kept in the browser until it's played.
import storage
import ../rules/recipe { Recipe }

// This holds a recipe's id, or no text if there's no drawing.
live store = storage.slot<Text>("bell-curve-drawing", "")

pub live unplayed = recipe.from_id(@store.value)

pub fn keep(draft: Recipe?) { @store.set(draft?.id() else "") }
