"""The Python side of fade_model.stet, which passes its questions to fade_durations."""
from fade_durations import FadeDurationModel
from stet import Fades


class Tables:
    def __init__(self, model):
        self._model = model

    def depths(self, region):
        return self._model.depths(region)

    def fades(self, region, depth, durations):
        fitted = self._model.durations(region, depth)
        return Fades(fitted.per_year, fitted.shares_longer_than(durations))


def fit(samples):
    model = FadeDurationModel()
    for sample in samples:
        events = [(event.depth, event.seconds) for event in sample.events]
        model.fit(sample.region, sample.years, events)
    return Tables(model)
