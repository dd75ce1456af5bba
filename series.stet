// Continues a series of labels from a few examples.

pub module
