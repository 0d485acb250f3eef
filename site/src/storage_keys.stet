// Every key in the browser's storage. People have saves under these, so none may change.
import ./rules/tale { TaleId }

// Each telling has a key of its own, so another tab's save or a damaged text can't cost the others.
pub const telling_prefix = "telling/"

pub fn telling_key(id: TaleId) -> Text { "{telling_prefix}{id.name()}" }

// Each win has a key of its own, so no other save can cost it, even one at the same moment.
pub const win_prefix = "won/"

pub fn win_key(id: TaleId) -> Text { "{win_prefix}{id.name()}" }

// Older versions of the page saved all their prizes under this one. It's only ever read.
pub const older_list_key = "prizes"

pub const last_on_key = "last-on"
