import ./views/crew_list { CrewList }
import ./views/dish_form { DishDialog }
import ./views/dish_list { DishList }
import ./views/slate { Slate }

view Page() {
  <div class="page">
    <Slate/>
    <main>
      <div class="planner">
        <CrewList/>
        <DishList/>
      </div>
    </main>
    <DishDialog/>
  </div>
}
