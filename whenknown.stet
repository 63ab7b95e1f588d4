// A store of license counts that tells what was true on a date, and what the records claimed about
// that date at any earlier moment.

pub module
