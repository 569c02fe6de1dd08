// The project, which is saved in the browser.
import storage
import ../rules/example { example }
import ../rules/project { Project }

live store = storage.slot("project", example)

pub live project: Project = @store.value
