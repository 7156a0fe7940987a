# captions

A low-delay coder for live captions on a very narrow channel. SPEC.md says what it's for.
