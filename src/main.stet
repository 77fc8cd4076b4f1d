// The command isn't written yet.
fn main() {}
