// Where a hall's link leads.
import router
import ../../share/wording
import ../../src/volunteers
import ./layout { Shell }

view InvitationScreen(
  tour_id: Text,
  hall: Int,
  code: Text,
) at "/join/{tour_id}/{hall}/{code}" in Shell {
  live invitation = await Server.volunteers.invitation(tour_id, hall, code)
  live tour = @invitation.tour

  <title>"An invitation"</title>
  <div class="card stack invitation">
    <p class="muted">"{@invitation.performer} would like to come to {@invitation.hall} with"</p>
    <h1>{@tour.title}</h1>
    <p><b>"On tour from {wording.span(@tour.leaves, @tour.returns)}"</b></p>
    <p class="notes">{@tour.notes}</p>
    <button
      class="primary"
      on.click={
        await Server.volunteers.join(tour_id, hall, code)
        router.replace("/book/{tour_id}/{hall}")
      }
    >
      "Join and see the nights"
    </button>
    <small class="muted">"{@invitation.performer} will see your name and email address."</small>
  </div>
}
