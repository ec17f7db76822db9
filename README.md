# Spring Log Drive

A terminal game about bringing a winter's timber down a northern river. SPEC.md describes it.
