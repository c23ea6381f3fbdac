# Food Recall Sweep

An HTTP service that matches recall lists against a food bank's stock. SPEC.md describes it.
