import ./views/crew_list { CrewList }
import ./views/dish_form { DishDialog }
import ./views/dish_list { DishList }
import ./views/group_form { GroupDialog }
import ./views/slate { Slate }
import ./views/verdict { Verdict }

view Page() {
  <div class="page">
    <Slate/>
    <main>
      <div class="planner">
        <div class="column rail">
          <Verdict/>
        </div>
        <CrewList/>
        <DishList/>
      </div>
    </main>
    <GroupDialog/>
    <DishDialog/>
  </div>
}
