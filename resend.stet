// Decides how and when to send a signup code again.

pub module
