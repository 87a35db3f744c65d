import ../state/editing
import ./hours_form { EditHours }
import ./painting_form { EditPainting, NewPainting }
import ./step_form { EditStep, NewStep }

pub view OpenForm() {
  form = editing.form else return

  match form {
    :step(ref) => <EditStep ref={ref}/>
    :new_step(painting) => <NewStep painting={painting}/>
    :painting(index) => <EditPainting index={index}/>
    :new_painting => <NewPainting/>
    :hours => <EditHours/>
  }
}
