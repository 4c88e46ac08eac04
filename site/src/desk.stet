// The production that's open, which is saved in the browser, and all that follows from it.
import storage
import ./rules/production { Production }
import ./rules/sample

live store = storage.slot("production", Production.of(sample.revue()), from_text: Production.read)

pub live production = @store.value
pub live show = @production.show
pub live plot = @production.plot()
pub live uncovered = @plot.uncovered()
