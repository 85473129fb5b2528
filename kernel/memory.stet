// Kernel data, which is one list of words that's divided into regions. Each region has a lock.
import ./lock { Lock }

pub data Area { name: Text, base: Size, size: Size, lock: Lock }

pub data Memory { words: List<Int> = [], areas: List<Area> = [] }

pub fn Memory.add_area(edit self, name: Str, contents: [Int]) {
  @areas.push(Area { name, base: @words.size, size: contents.size, lock: Lock() })
  @words.extend(contents)
}
