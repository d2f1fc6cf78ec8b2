import ./views/crew_list { CrewList }
import ./views/dish_form { DishDialog }
import ./views/dish_list { DishList }
import ./views/group_form { GroupDialog }
import ./views/slate { Slate }

view Page() {
  <div class="page">
    <Slate/>
    <main>
      <div class="planner">
        <CrewList/>
        <DishList/>
      </div>
    </main>
    <GroupDialog/>
    <DishDialog/>
  </div>
}
