// Draws whichever form is open.
import ./correction_form { CorrectionForm }
import ./forms
import ./issue_forms { CloseForm, PlanForm, RescheduleForm, RetitleForm }
import ./magazine_form { MagazineForm }
import ./order_form { OrderForm }
import ./person_forms { ContactForm, MoveForm, PauseForm, ReaderForm, SeasonForm }
import ./shelf_forms { BackIssueForm, CountForm }
import ./shop_form { ShopForm }

pub view OpenForm() {
  current = forms.current else return

  match current {
    :plan_issue => <PlanForm/>
    :retitle_issue(id) => <RetitleForm id={id}/>
    :reschedule_issue(id) => <RescheduleForm id={id}/>
    :close_issue(id) => <CloseForm id={id}/>
    :count_shelf(id) => <CountForm id={id}/>
    :add_reader => <ReaderForm/>
    :contact(id) => <ContactForm id={id}/>
    :move(id) => <MoveForm id={id}/>
    :season(id) => <SeasonForm id={id}/>
    :pause(id) => <PauseForm id={id}/>
    :order(reader) => <OrderForm reader={reader}/>
    :correction(reader, purchase) => <CorrectionForm reader={reader} position={purchase}/>
    :back_issue(id) => <BackIssueForm reader={id}/>
    :shop(id) => <ShopForm id={id}/>
    :magazine => <MagazineForm/>
  }
}
