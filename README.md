# Don’t Catch Their Eye

A game for the browser, written in Stet, whose pages are experimental. SPEC.md has the brief.

    stet run --watch    # serves it at http://127.0.0.1:8080
    stet test           # checks the code and runs its tests
