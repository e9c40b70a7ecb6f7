// Staff list one folder.
import router
import ../../src/listing
import ./forms { PersonFields }
import ./layout { Field, Shell }

view NewFolderScreen() at "/new-folder" in Shell {
  var name = ""
  var address = ""

  <title>"List a folder"</title>
  <h1>"List a folder"</h1>
  <form
    class="card short-form"
    on.submit={
      id = await Server.listing.add(form)
      router.push("/folders/{id}")
    }
  >
    <Field label="Path" name="path" placeholder="/projects/ocean" required autofocus/>
    <div class="field-pair">
      <Field label="Size" name="details.size" placeholder="820 GB" required/>
      <Field label="Last used (optional)" name="details.last_used" type="date"/>
    </div>
    <Field label="What's in it (optional)" name="details.description"/>
    <h2>"Its last known user"</h2>
    <PersonFields group="last_user" name={edit @name} address={edit @address}/>
    <footer><button class="primary">"List it and ask"</button></footer>
  </form>
}
