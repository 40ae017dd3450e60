// The requests that only read.
import ./guide
import ./protocol { Query }

// Returns the reply.
pub fn run(query: Query) -> Text {
  match query {
    :help => guide.help
    :ports => guide.ports()
    :strains => guide.strains()
  }
}
