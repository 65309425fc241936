"""The Python side of old_module.stet."""
import depot_siting
from stet import Answer, Question


def plan(question: Question) -> Answer:
    times = depot_siting.travel_times(question.roads, question.sites, question.villages)
    chosen = depot_siting.choose_sites(
        times,
        question.populations,
        question.costs,
        question.committed,
        question.budget,
        question.limit,
    )
    return Answer(times=times, chosen=chosen)
