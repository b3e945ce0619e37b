// The routes that take files from builds.
import codec
import error
import json { Json }
import sha256
import server/http { Anyone, NoLimit, Request, Response }
import server/rules
import server/verbs { Verbs }
import ./names { Name }
import ./state { database, File }

const max_file_bytes = 32 << 20

pub fn add_routes(edit router: http.Router<()>) {
  router.with(http.Options { max_body: max_file_bytes }, group => {
    group.write("PUT /assets/*", upload)
  })
}

data FileView is Json { name: Text, sha256: Text, size: Size }

fn upload(_: Anyone<NoLimit>, request: Request, path: http.Rest, body: http.Body) -> Response {
  name =
    Name.of(path.text) else fail error.bad_request("That can't be a file's name.", code: "bad_name")
  file = request.compute(() => File {
    sha256: codec.hex(sha256.sha256(body.bytes)),
    size: body.bytes.size,
  })

  view = FileView { name, sha256: file.sha256, size: file.size }
  database.write(request, rules.no_caller(), (state, _) => {
    match state.upload(name, file) {
      :stored => http.json_of(201, view)
      :already_stored => http.json_of(200, view)
      :name_taken => fail error.conflict("That name stands for other bytes.", code: "name_taken")
    }
  })
}
