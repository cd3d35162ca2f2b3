// one-reply: answers mail from a shared folder, one founder at a time.

fn main() -> u8 { 0 }
