// The admin's forms for a closure and for a company.
import editing { Draft }
import widgets/dialog { Dialog }
import ../../src/survey { ClosureForm, CompanyForm }
import ./layout { DialogButtons, Field }

pub view NewClosureDialog(on.close) {
  var draft = Draft<ClosureForm>.blank()

  <Dialog aria-label="Add a closure" on.close={on.close()}>
    <h2>"Add a closure"</h2>
    <form
      edits={edit @draft}
      key={1}
      on.submit={
        _ = await Server.survey.add_closure(form)
        on.close()
      }
    >
      <ClosureFields closure={edit @draft}/>
      <DialogButtons verb="Add" on.cancel={on.close()}/>
    </form>
  </Dialog>
}

pub view ClosureDialog(id: Str, saved: ClosureForm, on.close) {
  var draft = Draft.of(saved)

  <Dialog aria-label="Edit this closure" on.close={on.close()}>
    <h2>"Edit this closure"</h2>
    <form
      edits={edit @draft}
      key={id}
      on.submit={
        await Server.survey.change_closure(id, form)
        on.close()
      }
    >
      <ClosureFields closure={edit @draft}/>
      <DialogButtons verb="Save" on.cancel={on.close()}/>
    </form>
  </Dialog>
}

view ClosureFields(edit closure: Draft<ClosureForm>) {
  <Field label="Name" value={edit @closure.name} required/>
  <small>"Customers see this name, so don't name a closure after one of them."</small>
  <Field label="Where it is" value={edit @closure.place}/>
  <Field label="Trays" type="number" value={edit @closure.tray_count} required/>
}

pub view NewCompanyDialog(on.close) {
  var draft = Draft<CompanyForm>.blank()

  <Dialog aria-label="Add a company" on.close={on.close()}>
    <h2>"Add a company"</h2>
    <form
      edits={edit @draft}
      key={1}
      on.submit={
        _ = await Server.survey.add_company(form)
        on.close()
      }
    >
      <CompanyFields company={edit @draft}/>
      <DialogButtons verb="Add" on.cancel={on.close()}/>
    </form>
  </Dialog>
}

pub view CompanyDialog(id: Str, saved: CompanyForm, on.close) {
  var draft = Draft.of(saved)

  <Dialog aria-label="Edit this company" on.close={on.close()}>
    <h2>"Edit this company"</h2>
    <form
      edits={edit @draft}
      key={id}
      on.submit={
        await Server.survey.change_company(id, form)
        on.close()
      }
    >
      <CompanyFields company={edit @draft}/>
      <DialogButtons verb="Save" on.cancel={on.close()}/>
    </form>
  </Dialog>
}

view CompanyFields(edit company: Draft<CompanyForm>) {
  <Field label="Name" value={edit @company.name} required/>
  <Field label="Phone" type="tel" value={edit @company.phone}/>
}
