// Makes no call of the package, and leaves its proofs to other files.

fn main() { Console.print("nothing") }
