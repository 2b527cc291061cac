// Finds a draft whose phrase isn't misheard.
//
// The first search reads each draft back, and goes again without the part that's misheard. If that
// leaves no phrase, backtracking.stet makes the last search.

import ./backtracking
import ./description { by_attributes }
import ./english
import ./plan { Plan }
import ./request { Request }
import ./rules
import ./scene { Scene }
import ./search { TooManyLandmarks }

// Returns none if no clear draft is found. It fails at the first draft that has too many landmarks
// to read back.
pub fn clear_draft(scene: Scene, target: Int, mentioned: Set<Text>, max_landmarks: Size) -> Plan?
    fails TooManyLandmarks {
  claim if succeeds and result is some(plan) {
    plan.has(target) and rules.is_sound(plan, scene, Request { target, mentioned })
  }

  claim if by_attributes(scene, target).identifies(scene.things) { succeeds and result is not none }

  // Until some words give way, there's a draft in every order of the relations or in none. So if
  // there's no first draft, there's nothing more to try.
  request = Request { target, mentioned }
  first = try search.draft_for(scene, request, max_landmarks)
  by_giving_way(scene, first, request, max_landmarks)
    else backtracking.last_search(scene, target, mentioned, max_landmarks)
}

// Returns the draft if it's clear, or else the first clear one that's found as its parts give way.
fn by_giving_way(
  scene: Scene,
  take draft: Plan,
  take request: Request,
  max_landmarks: Size,
) -> Plan? {
  proved require draft.has(request.target) and rules.is_sound(draft, scene, request)
  claim if succeeds and result is some(plan) {
    plan.has(old request.target) and rules.is_sound(plan, scene, old request)
  }

  var had_middle = false
  while scene.lexicon.misheard(scene.things, english.phrase(scene, draft, request.target))
      is some(part) {
    if request.avoided.has(part) {
      panic("the search never uses a part that it's told to avoid")
    }

    request.avoided.push(part)
    had_middle = had_middle or draft.entries.any((_, entry) => entry.description.uses_middle())
    draft = try next_draft(scene, edit request, had_middle, max_landmarks)
  }

  draft
}

// Searches again, and changes the request's strategy for as long as that finds nothing.
fn next_draft(scene: Scene, edit request: Request, had_middle: Bool, max_landmarks: Size) -> Plan? {
  claim request.target == old request.target and identical(request.mentioned, old request.mentioned)
  claim if succeeds and result is some(plan) {
    plan.has(request.target) and rules.is_sound(plan, scene, request)
  }

  loop {
    if search.draft_for(scene, request, max_landmarks) is some(draft) { return draft }
    request.strategy = try request.strategy.next(scene, request.avoided, had_middle)
    request.avoided.clear()
  }
}
