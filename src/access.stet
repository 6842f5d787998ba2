// Who may do what.
import server/http

// Anyone may sign up, with role 0. Curators come from the server's settings.
pub const curator_role = 2

pub type Curator = http.Staff<Text>
