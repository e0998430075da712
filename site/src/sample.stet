// A made-up report, with most of the damage that copying from a PDF does.
pub const report: Str = embed "sample.txt"
