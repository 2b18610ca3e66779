// Carries messages over a connection. Each is a frame: its size in four bytes, highest first, and
// then its bytes.
import bytes { Bytes }
import server/listener { Connection }

pub const max_frame_bytes = 4 << 20

// The peer sent something that the protocol doesn't allow at this point.
pub data BadMessage {}

pub fn frame<T: Bytes<bytes.Anywhere>>(message: T) -> List<u8> {
  body = bytes.encode(message)
  var framed = List<u8>()
  framed.put_be32(u32(body.size))
  framed + body
}

pub fn send<T: Bytes<bytes.Anywhere>>(edit connection: Connection, message: T) {
  connection.send(frame(message))
  connection.flush()
}

pub fn receive<T: Bytes<bytes.Anywhere> + Owned>(
  edit connection: Connection,
  max_bytes: Size = max_frame_bytes,
) -> T {
  size = connection.read_exact(4).be32(0) else panic("four bytes were read")
  if size > max_bytes { fail BadMessage {} }
  bytes.try_decode<T>(connection.read_exact(size)) else fail BadMessage {}
}
