"""A log-normal model of how long rain fades last, fitted for each region and depth."""
from bisect import bisect_left
from collections import defaultdict
from math import erfc, log, sqrt
from statistics import fmean


class DurationFit:
    """The durations of the fades of one depth, fitted to samples that span `years`."""

    def __init__(self, durations, years):
        self.per_year = len(durations) / years
        self.shortest = min(durations)
        self.mu = fmean(log(duration) for duration in durations)

        # Sigma is chosen so that the fit's mean is the samples' mean, since outage is a total of
        # time. The spread of the logarithms would put it several times too high for two or three
        # unlike samples, which is all that there are of the deepest fades. Rounding can leave the
        # variance just below zero when the samples are nearly equal.
        variance = 2 * (log(fmean(durations)) - self.mu)
        is_spread = variance > 0 and max(durations) > self.shortest
        self.sigma = sqrt(variance) if is_spread else 0.0

    def shares_longer_than(self, durations):
        """For each of `durations`, shortest first, the share of these fades that last longer."""
        # A sample may have been cut off at a least duration, so no fade is predicted below it.
        below = bisect_left(durations, self.shortest)
        rest = durations[below:]
        if self.sigma == 0:
            return [1.0] * below + [0.0] * len(rest)
        mu, width = self.mu, self.sigma * sqrt(2)
        return [1.0] * below + [0.5 * erfc((log(seconds) - mu) / width) for seconds in rest]


class FadeDurationModel:
    """Keeps each region's fitted table, so that a question doesn't go back to the samples."""

    def __init__(self):
        self._tables = {}

    def fit(self, region, years, events):
        """Fits a region's table to (depth, seconds) events, which were seen over `years`."""
        by_depth = defaultdict(list)
        for depth, seconds in events:
            by_depth[depth].append(seconds)
        self._tables[region] = {
            depth: DurationFit(durations, years) for depth, durations in by_depth.items()
        }

    def depths(self, region):
        """The depths that have a fit in a region, shallowest first."""
        return sorted(self._tables[region])

    def durations(self, region, depth):
        """The fit for one of a region's depths."""
        return self._tables[region][depth]
