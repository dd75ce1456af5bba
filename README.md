# series

Continues a series of labels from a few examples. SPEC.md describes it.
