// For tests that have no server to sign in to.
pub fn as_forecaster(id: Str) -> Viewer { Viewer { id, is_manager: false } }
pub fn as_manager() -> Viewer { Viewer { id: "meg", is_manager: true } }
