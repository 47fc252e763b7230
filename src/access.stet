// Who may do what. A server holds one workshop, and a handler's first parameter names the least
// role that may call it.
import server/http

pub const master_role = 2

pub type Master = http.Staff<Text>
