# The Traveling Starter

A TCP game of emigrating bakers and their sourdough starters. SPEC.md describes it.
