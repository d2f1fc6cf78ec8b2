import ./views/crew_list { CrewList }
import ./views/details_form { DetailsDialog }
import ./views/dish_form { DishDialog }
import ./views/dish_list { DishList }
import ./views/group_form { GroupDialog }
import ./views/hold_sheet { HoldSummary }
import ./views/paperwork { Paperwork }
import ./views/rehearsal { Rehearsal }
import ./views/slate { Slate }
import ./views/verdict { Verdict }

view Page() {
  <div class="page">
    <Slate/>
    <main>
      <div class="planner screen-only">
        <div class="column rail">
          <Verdict/>
          <HoldSummary/>
        </div>
        <CrewList/>
        <DishList/>
      </div>
      <Rehearsal/>
      <Paperwork/>
    </main>
    <DetailsDialog/>
    <GroupDialog/>
    <DishDialog/>
  </div>
}
