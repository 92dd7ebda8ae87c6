// The player's best score, which the browser keeps.
import storage

live saved = storage.slot("best score", 0)

pub live so_far = @saved.value

// Another tab may have saved a better one, so this goes by what's stored.
pub fn record(score: Int) { @saved.change((edit best) => best = max(best, score)) }
