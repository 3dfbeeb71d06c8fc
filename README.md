# passages

A Stet package that extracts whole passages from a document tree, with numbered placeholders for
inline markup, and rebuilds the tree from rewritten passages.
