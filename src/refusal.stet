// How a file that doesn't make sense is turned away.

pub data Invalid { message: Text }

pub fn refuse(message: Str) -> never { fail Invalid { message } }
