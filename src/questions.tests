import ./fixtures { plans }

// Saved answers are found by this, so it must be the same in every release.
expect digest(plans(["c", "a"]))
  == "cd04a4754498e06db5a13c5f371f1f04ff6d2470f24aa9bd886540e5dce77f70"
