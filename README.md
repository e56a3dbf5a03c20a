# seedsift

Searches an invented game's world seeds for wished-for landmarks. It's being built: see SPEC.md.
