"""A model of which marks are true of a century's sequential run."""

import collections

from .model import overlaps, resume_at, spell


def places(change, word, first, rewrite, end):
    """Maps each site's start to its place: so far from one end of the word, or within the rewrite."""
    margin = not change.target and (rewrite.start == rewrite.end or not rewrite.new)
    return {
        site.start: ("left", site.start) if site.end + margin <= rewrite.start
        else ("right", len(word) - site.start) if site.start - margin >= end
        else "within"
        for site in change.sites(word, first)
    }


def around(step, change):
    """The places that a change had still to come to just before a step, and just after it."""
    site, own = step.site, step.change is change
    return (
        places(change, step.before, site.start + 1 if own else 0, site, site.end),
        places(change, step.after, resume_at(site) if own else 0, site, site.start + len(site.new)),
    )


def is_used(steps, change, start):
    if not any(step.change is change for step in steps):
        return False
    if steps[0].change is change and steps[0].site.start == start:
        return True
    before, after = around(steps[0], change)
    return any(place == before.get(start) and is_used(steps[1:], change, at) for at, place in after.items())


def is_surely_used(steps, change, start):
    """Where a place has several sites, this has to hold whichever of them became which."""
    if not any(step.change is change for step in steps):
        return False
    if steps[0].change is change and steps[0].site.start == start:
        return True
    before, after = around(steps[0], change)
    heirs = [at for at, place in after.items() if place == before[start]]
    none_lost = len(heirs) >= list(before.values()).count(before[start])
    return none_lost and all(is_surely_used(steps[1:], change, at) for at in heirs)


def true_marks(phonology, changes, steps):
    """Yields each with whether it's owed, which it is if it's true whichever site became which."""
    for n, step in enumerate(steps):
        rewrite = f"{spell(phonology, step.before)} > {spell(phonology, step.after)}"
        later = steps[n + 1 :]
        for change in changes[changes.index(step.change) :]:
            before, after = around(step, change)
            had, has = collections.Counter(before.values()), collections.Counter(after.values())
            used = {place for at, place in after.items() if is_used(later, change, at)}
            sure = collections.Counter(place for at, place in after.items() if is_surely_used(later, change, at))
            untouched = had["within"] - sum(overlaps(step.site, at, at + len(change.target)) for at in before)
            effects = {
                "blocked": (had - has, True),
                "enabled": (used & set(has - had), sure - had),
                "overlapped": (
                    "within" in had and "within" in used,
                    (had & has)["within"] > untouched + (has - sure)["within"],
                ),
            }
            affected = "itself" if change is step.change else change.name
            for effect, (is_true, is_owed) in effects.items():
                if is_true:
                    yield f"{step.change.name} {effect} {affected}: {rewrite}", is_owed
