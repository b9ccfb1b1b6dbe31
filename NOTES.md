# Notes

## Open questions about the spec
- **Do ranks hold along the whole river, or only among users at one place?** Decided: along the whole river. A junior user upstream leaves water in the river for a senior one downstream.
- **What do equal ranks mean?** Decided: the user who is listed first is served first. They don't share a shortage in proportion.
- **Does the wetland have a rank?** Decided: no. Users may take released water up to their entitlements, and the wetland gets what they leave. So the release is never too small because someone took what they were allowed to.

## Rules that must always hold
1. Water released and flowing in equals water delivered, consumed and lost, exactly.
2. No user takes more than their entitlement, or water that isn't there.
3. The ranks are honored: no user could get more, except at a cost to someone more senior.
4. The release that I'm given reaches the target, and no smaller one does.
5. I'm told that the target can't be reached only if no release reaches it, and then the limit is named.
6. A range is called useless exactly when a smaller release would deliver as much.
