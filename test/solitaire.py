#!/usr/bin/env python3
"""Players explore a small Klondike together, through two copies of the server.

Everything that they're told is checked against the game's own rules. They follow the suggestions
until nothing is unknown, and each review then has to name the right move. At other deals the
players only give up, and their client settles every review by exploring its wanted lists.
"""
import functools
import random
import sys
from concurrent.futures import ThreadPoolExecutor

sys.dont_write_bytecode = True
from service import position, running

# A card is (rank, suit). A state is (stock, waste, foundations, piles), and a pile is (down, up).
RANKS, SUITS, PILES = 6, 2, 3


def deal(seed):
    cards = [(rank, suit) for rank in range(1, RANKS + 1) for suit in range(SUITS)]
    random.Random(seed).shuffle(cards)
    piles = tuple((tuple(cards.pop() for _ in range(i)), (cards.pop(),)) for i in range(PILES))
    return tuple(cards), (), (0,) * SUITS, piles


def replaced(items, at, item):
    return items[:at] + (item,) + items[at + 1:]


@functools.cache
def legal_moves(state):
    stock, waste, foundations, piles = state
    moves = {}
    if stock:
        moves["draw"] = stock[3:], waste + stock[:3], foundations, piles
    elif waste:
        moves["redeal"] = waste, (), foundations, piles

    lifts = [("waste", waste[-1:], waste[:-1], piles)] if waste else []
    for at, (down, up) in enumerate(piles):
        for cut in range(len(up)):
            left = (down, up[:cut]) if cut else (down[:-1], down[-1:])
            lifts.append((f"pile {at} card {cut}", up[cut:], waste, replaced(piles, at, left)))

    for source, run, waste_left, piles_left in lifts:
        rank, suit = run[0]
        if len(run) == 1 and foundations[suit] == rank - 1:
            moves[f"{source} home"] = stock, waste_left, replaced(foundations, suit, rank), piles_left
        for at, (down, up) in enumerate(piles):
            if (up[-1][0] == rank + 1 and up[-1][1] != suit) if up else rank == RANKS:
                grown = replaced(piles_left, at, (down, piles_left[at][1] + run))
                moves[f"{source} to pile {at}"] = stock, waste_left, foundations, grown
    return moves


def is_win(state):
    return state[2] == (RANKS,) * SUITS


@functools.cache
def can_win(state):
    seen, pending = {state}, [state]
    while pending:
        at = pending.pop()
        if is_win(at):
            return True
        fresh = set(legal_moves(at).values()) - seen
        seen |= fresh
        pending += fresh
    return False


def states_along(start, moves):
    states = [start]
    for move in moves:
        states.append(legal_moves(states[-1])[move])
    return states


def upload(server, client, name, states):
    server.upload(client, name, [
        position(str(state), {move: str(to) for move, to in legal_moves(state).items()}, is_win(state))
        for state in states
    ])


def wander(server, client, name, start, moves, rng):
    """Plays `moves` and then some at random, uploads what it saw, and returns all that it played."""
    moves, states = list(moves), states_along(start, moves)
    for _ in range(25):
        if legal_moves(states[-1]):
            moves.append(rng.choice(sorted(legal_moves(states[-1]))))
            states.append(legal_moves(states[-1])[moves[-1]])
    upload(server, client, name, states)
    return moves


def give_up(server, client, seed, number, rng):
    """Adds a player who plays a while and gives up. Returns their token and their moves."""
    name, start = f"klondike-{seed}", deal(seed)
    player = server.add_player(client, f"player-{number}")
    server.call(client, "PUT", f"/deals/{name}", {"start": str(start)})
    moves = wander(server, client, name, start, [], rng)
    server.call(player, "PUT", f"/deals/{name}/attempts/1", {"moves": moves, "give_up": True})
    return player, moves


def commute(server, client, seed, number):
    """Returns whether the player had a move that lost."""
    rng, name, start = random.Random(number), f"klondike-{seed}", deal(seed)
    player, moves = give_up(server, client, seed, number, rng)
    states = states_along(start, moves)

    while True:
        review = server.call(player, "GET", f"/deals/{name}/attempts/1/review")
        if winnable := review.get("last_winnable"):
            assert is_win(states_along(states[winnable["after_moves"]], winnable["winning_moves"])[-1])
        if lost := review.get("first_lost"):
            assert not can_win(states[lost["after_moves"]])
        unknown = review.get("first_unknown")
        if not unknown:
            break
        wander(server, client, name, start, moves[:unknown["after_moves"]] + unknown["worth_trying"], rng)

    return check_settled(review, states, moves)


def explore_overnight(server, client, seed):
    """Returns how many of the deal's players had a move that lost."""
    name, start = f"klondike-{seed}", deal(seed)
    games = [give_up(server, client, seed, f"{seed}-{i}", random.Random(i)) for i in range(4)]
    while (wanted := server.call(client, "GET", f"/deals/{name}/wanted?limit=1000"))["positions"]:
        states = [states_along(start, listed["moves"])[-1] for listed in wanted["positions"]]
        assert [str(state) for state in states] == [listed["position"] for listed in wanted["positions"]]
        upload(server, client, name, states)

    assert wanted == {"unsettled": 0, "has_room": True, "positions": []}
    return sum(
        check_settled(server.call(player, "GET", f"/deals/{name}/attempts/1/review"), states_along(start, moves), moves)
        for player, moves in games
    )


def check_settled(review, states, moves):
    """Returns whether the attempt had a move that lost."""
    slips = [n for n in range(1, len(states)) if can_win(states[n - 1]) and not can_win(states[n])]
    expected = {"number": slips[0], "name": moves[slips[0] - 1]} if slips else None
    assert review.get("losing_move") == expected, review
    assert review["outcome"] == (
        "won" if is_win(states[-1]) else
        "still_winnable" if can_win(states[-1]) else
        "slipped" if slips else
        "never_winnable"
    ), review
    return bool(slips)


with running(0) as first, running(1) as second, ThreadPoolExecutor(8) as pool:
    client = first.add_client("app")
    games = [
        pool.submit(commute, [first, second][number % 2], client, number // 8, number)
        for number in range(160)
    ]
    slipped = sum(game.result() for game in games)
    print(f"{slipped} of {len(games)} games had a move that lost")
    assert slipped > 0

    nights = [pool.submit(explore_overnight, [first, second][seed % 2], client, seed) for seed in range(20, 32)]
    slipped = sum(night.result() for night in nights)
    print(f"exploring what was wanted found the move that lost {slipped} games")
    assert slipped > 0
