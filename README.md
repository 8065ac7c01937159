# Who Holds the Lock Now

A teaching game about Linux file locks. SPEC.md describes it.
